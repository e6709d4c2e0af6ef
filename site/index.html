<!doctype html>
<html lang="en">
<head>
  <meta charset="utf-8">
  <meta name="viewport" content="width=device-width, initial-scale=1">
  <meta name="description" content="Skate a loose button over a harlequin's coat, and shove its diamonds back into place.">
  <meta name="theme-color" content="#170b1e">
  <link rel="icon" href="/icon.svg">
  <title>Running on Harlequin</title>
  %SCRIPTS%
  %STYLES%
</head>
<body></body>
</html>
