<!doctype html>
<html lang="en">
<head>
  <meta charset="utf-8">
  <meta name="viewport" content="width=device-width, initial-scale=1">
  <title>Written in Terns</title>
  <meta name="description" content="Write on the sky, and a flock of Arctic terns will fly your greeting.">
  <meta name="theme-color" content="#111f45">
  <link rel="icon" href="/icon.svg">
  %SCRIPTS%
  %STYLES%
</head>
<body></body>
</html>
