.links { display: grid; }
textarea { word-break: break-all; }
