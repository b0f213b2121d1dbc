<!doctype html>
<html lang="en">
<head>
  <meta charset="utf-8">
  <meta name="viewport" content="width=device-width, initial-scale=1">
  <title>Woodpeckers Down the Pole</title>
  <meta name="description" content="Flick spring-mounted woodpeckers down their poles, tune them, and see what happens when they catch up.">
  <link rel="icon" href="/icon.svg">
  %SCRIPTS%
  %STYLES%
</head>
<body></body>
</html>
