<!doctype html>
<html lang="en">
<head>
  <meta charset="utf-8">
  <meta name="viewport" content="width=device-width, initial-scale=1">
  <title>Turn Your Radio Down</title>
  <meta name="description" content="Slide a talk show caller through a house full of radios, before her echo becomes a howl.">
  %SCRIPTS%
  %STYLES%
</head>
<body></body>
</html>
