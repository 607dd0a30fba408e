<!doctype html>
<html lang="en">
<head>
  <meta charset="utf-8">
  <meta name="viewport" content="width=device-width, initial-scale=1">
  <title>Juice in Orbit</title>
  <meta name="description" content="Snip a floating ball of orange juice to give every astronaut a fair drink.">
  <meta name="theme-color" content="#080d1d">
  <link rel="icon" href="/icon.svg" type="image/svg+xml">
  %SCRIPTS%
  %STYLES%
</head>
<body></body>
</html>
