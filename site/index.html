<!doctype html>
<html lang="en">
<head>
  <meta charset="utf-8">
  <meta name="viewport" content="width=device-width, initial-scale=1">
  <title>Dividing an Estate Stepwise</title>
  <meta name="description" content="Step an estate through its debts, gifts and family branches, to the cent.">
  %SCRIPTS%
  %STYLES%
</head>
<body></body>
</html>
