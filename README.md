# partlog

A TCP log server that divides partitions among the members of consumer groups.
