<!doctype html>
<!-- With a plain "en", a date that's typed in Italy would be read month first. -->
<html lang="en-GB">
<head>
  <meta charset="utf-8">
  <meta name="viewport" content="width=device-width, initial-scale=1">
  <title>Buffalo Herd Mating Grid</title>
  <link rel="icon" href="/buffalo.svg">
  %SCRIPTS%
  %STYLES%
</head>
<body></body>
</html>
