code 4 2      # 4 data shards and 2 parity shards
limit 2       # at most 2 of a stripe's shards in a rack

rack a up 1 down 2
rack b up 1 down 2
rack c up 1 down 2
rack d up 1 down 2
rack e up 1 down 2

stripe a b b c c d
stripe a a b b c c

at 3 fail a
