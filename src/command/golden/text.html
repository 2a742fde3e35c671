<?xml version="1.0" encoding="utf-8"?>
<!DOCTYPE html PUBLIC "-//W3C//DTD XHTML 1.0 Transitional//EN" "http://www.w3.org/TR/xhtml1/DTD/xhtml1-transitional.dtd">
<html xmlns="http://www.w3.org/1999/xhtml">
<head>
<title>Fyren på Måsskär</title>
<meta http-equiv="Content-Type" content="text/html; charset=utf-8"/>
</head>
<body>
<h1 id="text2-1">Ön</h1>
<p id="text2-2">Fyrvaktaren väntade på bryggan.</p>
<h2 id="text3-1">Tornet</h2>
<p id="text3-2">Trappan hade nittiotvå steg.</p>
<p id="text3-3" class="notebody">Tornet byggdes om 1887.</p>
</body>
</html>
