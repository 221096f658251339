<!doctype html>
<html lang="en">
<head>
  <meta charset="utf-8">
  <meta name="viewport" content="width=device-width, initial-scale=1">
  <title>Fingers in the Pit</title>
  <meta name="description" content="Read the hands of shouting turnip traders, loop them into deals, and hold nothing at the bell.">
  <meta name="theme-color" content="#1d1117">
  <link rel="icon" href="/turnip.svg">
  %SCRIPTS%
  %STYLES%
</head>
<body></body>
</html>
