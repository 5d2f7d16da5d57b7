// The shots that were replaced as a whole, any of which can be brought back.
