<!doctype html>
<html lang="en">
<head>
  <meta charset="utf-8">
  <meta name="viewport" content="width=device-width, initial-scale=1">
  <title>The Runaway Luggage Cart</title>
  <meta name="description" content="Stack trunks and hatboxes on a hotel cart, and learn which part of the pile will topple first.">
  <link rel="icon" href="/icon.svg">
  %SCRIPTS%
  %STYLES%
</head>
<body></body>
</html>
