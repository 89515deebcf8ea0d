<!doctype html>
<html lang="en">
<head>
  <meta charset="utf-8">
  <meta name="viewport" content="width=device-width, initial-scale=1">
  <title>The Last Cold Radiator</title>
  <meta name="description" content="Find out why a radiator stays cold, and balance the house one valve at a time.">
  %SCRIPTS%
  %STYLES%
</head>
<body></body>
</html>
