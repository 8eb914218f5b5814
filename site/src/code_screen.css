.shell > header > .brand { margin-inline: 0 auto }
