<!doctype html>
<html lang="en">
<head>
  <meta charset="utf-8">
  <meta name="viewport" content="width=device-width, initial-scale=1">
  <title>Midnight in the Chime Tower</title>
  <meta name="description" content="Listen to a few stretches of a very long chime, work out the hidden wheels, and predict when they all strike together.">
  <meta name="theme-color" content="#0d1226">
  <link rel="icon" href="/bell.svg">
  %SCRIPTS%
  %STYLES%
</head>
<body></body>
</html>
