group,paper
languages,French
languages,German
