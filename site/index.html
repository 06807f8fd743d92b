<!doctype html>
<html lang="en">
<head>
  <meta charset="utf-8">
  <meta name="viewport" content="width=device-width, initial-scale=1">
  <meta name="description" content="Race a cable car over La Paz, and steer by the hail on its roof.">
  <meta name="theme-color" content="#1d2629">
  <title>Service Is Operating Normally</title>
  %SCRIPTS%
  %STYLES%
</head>
<body></body>
</html>
