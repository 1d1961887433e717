<!doctype html>
<html lang="en">
<head>
  <meta charset="utf-8">
  <meta name="viewport" content="width=device-width, initial-scale=1">
  <title>Regression Formula Unpacked</title>
  <meta name="description" content="See the columns that a regression formula really creates, what each coefficient means, and which ones duplicate one another.">
  %SCRIPTS%
  %STYLES%
</head>
<body></body>
</html>
