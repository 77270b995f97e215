<!doctype html>
<html lang="en">
<head>
  <meta charset="utf-8">
  <meta name="viewport" content="width=device-width, initial-scale=1">
  <title>Where Are the Cameras</title>
  <meta name="description" content="Twelve monitors and no floor plan. Work out where each camera stands, then call the shots.">
  <meta name="theme-color" content="#0b0d16">
  <link rel="icon" href="icon.svg">
  %SCRIPTS%
  %STYLES%
</head>
<body></body>
</html>
