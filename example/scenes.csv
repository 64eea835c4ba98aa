program,from,name,kind
harbor-1,0,Previously,recap
harbor-1,30,Fog,story
harbor-1,90,Titles,titles
harbor-1,120,The pilot boat,story
harbor-1,330,The wreck,story
harbor-1,490,Credits,credits
