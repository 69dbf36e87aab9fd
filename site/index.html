<!doctype html>
<html lang="en">
<head>
  <meta charset="utf-8">
  <meta name="viewport" content="width=device-width, initial-scale=1">
  <title>Unsquash the Pterosaur</title>
  <meta name="description" content="Stretch a squeezed fossil until its shells are round again, and let it fly.">
  <meta name="theme-color" content="#14282c">
  <link rel="icon" href="/shell.svg" type="image/svg+xml">
  %SCRIPTS%
  %STYLES%
</head>
<body></body>
</html>
