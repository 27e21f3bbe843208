<!doctype html>
<html lang="en">
<head>
  <meta charset="utf-8">
  <meta name="viewport" content="width=device-width, initial-scale=1">
  <meta name="description" content="Stretch one wire across a hoop, so that the large glass beads stay and the small ones fall through.">
  <meta name="theme-color" content="#14222b">
  <link rel="icon" href="/icon.svg">
  <title>String the Bead Sieve</title>
  %SCRIPTS%
  %STYLES%
</head>
<body></body>
</html>
