.badge { float: left }
