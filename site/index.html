<!doctype html>
<html lang="en">
<head>
  <meta charset="utf-8">
  <meta name="viewport" content="width=device-width, initial-scale=1">
  <meta name="description" content="Carve and bank one sled run down a volcano, for a daredevil and a beginner alike.">
  <link rel="icon" href="/icon.svg">
  <title>Banking the Cinder Run</title>
  %SCRIPTS%
  %STYLES%
</head>
<body></body>
</html>
