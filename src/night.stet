// On a hard night nobody was counting from the gong, so the players' parts are the only clock.
pub type Night = ordinary | hard
