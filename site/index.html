<!doctype html>
<html lang="en">
<head>
  <meta charset="utf-8">
  <meta name="viewport" content="width=device-width, initial-scale=1">
  <title>The Runaway Cheese</title>
  <meta name="description" content="A sliding puzzle. Roll a giant cheese through a market, and stop it against the shoppers who dived out of its way.">
  <meta name="theme-color" content="#17372f">
  <link rel="icon" href="icon.svg">
  %SCRIPTS%
  %STYLES%
</head>
<body></body>
</html>
