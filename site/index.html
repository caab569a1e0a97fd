<!doctype html>
<html lang="en">
<head>
  <meta charset="utf-8">
  <meta name="viewport" content="width=device-width, initial-scale=1">
  <title>Lifeguard Tower Rotation</title>
  <meta name="description" content="Follow lifeguards from tower to tower, and find unwatched water before the day begins.">
  <link rel="icon" href="/favicon.svg">
  %SCRIPTS%
  %STYLES%
</head>
<body></body>
</html>
