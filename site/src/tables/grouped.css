.members { display: block; white-space: nowrap }
