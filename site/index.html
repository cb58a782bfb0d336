<!doctype html>
<html lang="en-GB">
<head>
  <meta charset="utf-8">
  <meta name="viewport" content="width=device-width, initial-scale=1">
  <title>Street Lantern Options Appraisal</title>
  %SCRIPTS%
  %STYLES%
</head>
<body></body>
</html>
