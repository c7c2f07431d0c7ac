<!doctype html>
<html lang="en">
<head>
  <meta charset="utf-8">
  <meta name="viewport" content="width=device-width, initial-scale=1">
  <title>Until the Interpreter Returns</title>
  <meta name="description" content="Speak an invented language to a patient waiter, and learn its words, order and endings from what he does to the table.">
  <meta name="theme-color" content="#12292a">
  <link rel="icon" href="/cup.svg">
  %SCRIPTS%
  %STYLES%
</head>
<body></body>
</html>
