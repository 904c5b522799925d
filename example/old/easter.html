<!doctype html>
<title>Easter</title>
<a href="winter.html">Winter offers</a>
