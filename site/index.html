<!doctype html>
<html lang="en">
<head>
  <meta charset="utf-8">
  <meta name="viewport" content="width=device-width, initial-scale=1">
  <title>Ten Thousand Shoes</title>
  <meta name="description" content="Glide a magnifying glass along a wall of ten thousand shoes, and find the pair that a customer half remembers.">
  <meta name="theme-color" content="#14241f">
  <link rel="icon" href="/icon.svg">
  %SCRIPTS%
  %STYLES%
</head>
<body></body>
</html>
