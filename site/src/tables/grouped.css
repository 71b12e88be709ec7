.members { white-space: nowrap }
