<!doctype html>
<html lang="en">
<head>
  <meta charset="utf-8">
  <meta name="viewport" content="width=device-width, initial-scale=1">
  <title>Call It or Wait</title>
  <meta name="description" content="Run an election night decision desk. Call each race, or wait until it is certain.">
  %SCRIPTS%
  %STYLES%
</head>
<body></body>
</html>
