<!doctype html>
<html lang="en">
<head>
  <meta charset="utf-8">
  <meta name="viewport" content="width=device-width, initial-scale=1">
  <title>The Words Inside the Ring</title>
  <meta name="description" content="Resize an heirloom ring for six heirs, who each live by whatever its inscription has come to say.">
  <link rel="icon" href="/icon.svg">
  %SCRIPTS%
  %STYLES%
</head>
<body></body>
</html>
