<!doctype html>
<html lang="en">
<head>
  <meta charset="utf-8">
  <meta name="viewport" content="width=device-width, initial-scale=1">
  <title>The Carpet Is Unraveling</title>
  <meta name="description" content="Fly a carpet that loses a stitch with every yard, and balance on whatever is left.">
  <meta name="theme-color" content="#1b1233">
  <link rel="icon" href="/icon.svg">
  %SCRIPTS%
  %STYLES%
</head>
<body></body>
</html>
