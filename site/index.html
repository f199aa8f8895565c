<!doctype html>
<html lang="en">
<head>
  <meta charset="utf-8">
  <meta name="viewport" content="width=device-width, initial-scale=1">
  <title>Going On One Actor Short</title>
  <meta name="description" content="Somebody is ill and the show is tonight. Answer a few questions, and get a casting that works.">
  <link rel="icon" href="./favicon.svg">
  %SCRIPTS%
  %STYLES%
</head>
<body></body>
</html>
