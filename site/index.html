<!doctype html>
<html lang="en">
<head>
  <meta charset="utf-8">
  <meta name="viewport" content="width=device-width, initial-scale=1">
  <title>Motorcycle Taxis in the Rain</title>
  <meta name="description" content="A dispatch console that shows why a busy fleet can carry almost nobody, and when waiting a few seconds serves more people.">
  <link rel="icon" href="/icon.svg">
  %SCRIPTS%
  %STYLES%
</head>
<body></body>
</html>
