# Shadow Theater
A puzzle for the terminal, in which props between a lamp and a screen have to cast a figure's shadow.
