# calltimes

Works out when each car reaches each station of an assembly line, and when each supplier has to
dispatch each rack of parts.
