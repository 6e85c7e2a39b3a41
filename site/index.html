<!doctype html>
<html lang="en">
<head>
  <meta charset="utf-8">
  <meta name="viewport" content="width=device-width, initial-scale=1">
  <meta name="description" content="Tug, wring and unpeg wet sheets, while a child hides behind them.">
  <link rel="icon" href="icon.svg">
  <title>Behind the Washing</title>
  %SCRIPTS%
  %STYLES%
</head>
<body></body>
</html>
