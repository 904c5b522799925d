body { background: url(../img/paper.svg); }
