program,length,title
harbor-1,600,"The Harbor, episode 1"
