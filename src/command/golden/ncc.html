<?xml version="1.0" encoding="utf-8"?>
<!DOCTYPE html PUBLIC "-//W3C//DTD XHTML 1.0 Transitional//EN" "http://www.w3.org/TR/xhtml1/DTD/xhtml1-transitional.dtd">
<html xmlns="http://www.w3.org/1999/xhtml">
<head>
<title>Fyren på Måsskär</title>
<meta http-equiv="Content-Type" content="text/html; charset=utf-8"/>
<meta name="dc:title" content="Fyren på Måsskär"/>
<meta name="dc:creator" content="Karin Exempel"/>
<meta name="dc:identifier" content="C90001"/>
<meta name="dc:language" content="sv"/>
<meta name="dc:publisher" content="Exempelbiblioteket"/>
<meta name="dc:date" content="2026-11-30"/>
<meta name="dc:format" content="Daisy 2.02"/>
<meta name="ncc:charset" content="utf-8"/>
<meta name="ncc:multimediaType" content="audioFullText"/>
<meta name="ncc:totalTime" content="00:00:28.495"/>
<meta name="ncc:depth" content="2"/>
<meta name="ncc:tocItems" content="8"/>
<meta name="ncc:pageFront" content="0"/>
<meta name="ncc:pageNormal" content="3"/>
<meta name="ncc:pageSpecial" content="0"/>
<meta name="ncc:maxPageNormal" content="7"/>
<meta name="ncc:footnotes" content="2"/>
<meta name="ncc:setInfo" content="2 of 2"/>
</head>
<body>
<h1 id="ncc1" class="title"><a href="0001.smil#par1" rel="1 of 2">Överfarten</a></h1>
<span id="ncc2" class="page-normal"><a href="0001.smil#par1" rel="1 of 2">5</a></span>
<span id="ncc3" class="noteref"><a href="0001.smil#par3" rel="1 of 2">1</a></span>
<span id="ncc4" class="page-normal"><a href="0001.smil#par5" rel="1 of 2">6</a></span>
<h1 id="ncc5"><a href="0002.smil#par1">Ön</a></h1>
<span id="ncc6" class="page-normal"><a href="0002.smil#par1">7</a></span>
<h2 id="ncc7"><a href="0003.smil#par1">Tornet</a></h2>
<span id="ncc8" class="noteref"><a href="0003.smil#par2">2</a></span>
</body>
</html>
