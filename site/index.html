<!doctype html>
<html lang="en">
<head>
  <meta charset="utf-8">
  <meta name="viewport" content="width=device-width, initial-scale=1">
  <title>There and Back by Noon</title>
  <meta name="description" content="Lead a desert ant through a ten-minute epic whose homeward half is built from everything you did on the way out.">
  <link rel="icon" href="/sun.svg">
  %SCRIPTS%
  %STYLES%
</head>
<body></body>
</html>
