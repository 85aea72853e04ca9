.due { white-space: nowrap }
