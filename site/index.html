<!doctype html>
<html lang="en">
<head>
  <meta charset="utf-8">
  <meta name="viewport" content="width=device-width, initial-scale=1">
  <title>Votes and Real Power</title>
  <meta name="description" content="See how voting weights and thresholds turn into real power, and whose vote never matters.">
  %SCRIPTS%
  %STYLES%
</head>
<body></body>
</html>
