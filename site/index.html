<!doctype html>
<html lang="en">
<head>
  <meta charset="utf-8">
  <meta name="viewport" content="width=device-width, initial-scale=1">
  <title>Turn Before the Squall</title>
  <meta name="description" content="Turn one wind turbine and its bent wake swings those behind it, until a whole farm faces the coming storm.">
  <link rel="icon" href="/icon.svg">
  %SCRIPTS%
  %STYLES%
</head>
<body></body>
</html>
