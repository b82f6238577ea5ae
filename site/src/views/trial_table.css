details.panel { display: block; padding-block: 0.6rem }
summary { font-size: 1.05rem; font-weight: 600 }
.badge { float: left }
