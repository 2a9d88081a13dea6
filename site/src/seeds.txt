thimble 0 | 3 | yfl3 yfs3 bos4 gqs3 ros4 bol4 | 0-1:0 1-2:0 1-4:3 2-5:1 3-4:0 4-5:3 | 3:l 4:b 0:f
thimble 1 | 3 | yql2 rfl4 bfs3 rql4 gfs4 bql3 | 0-1:2 0-3:0 1-2:0 1-4:0 2-5:3 4-5:1 | 2:4 0:l 3:4
thimble 2 | 3 | gfs2 rol3 yqs2 gql4 yfs2 ros3 | 0-1:3 0-3:0 1-2:3 2-5:1 3-4:3 4-5:0 | 0:q 1:f
thimble 3 | 3 | rol4 bqs2 bql2 gfl3 gos3 ros4 | 0-1:3 0-3:1 1-4:0 2-5:0 3-4:0 4-5:3 | 2:l 0:l 5:b
thimble 4 | 3 | bos3 gql4 gol4 rfs3 bqs2 rqs3 | 0-1:0 1-2:2 1-4:3 2-5:0 3-4:2 4-5:1 | 2:b 1:3 0:o 3:b
thimble 5 | 3 | rol2 gfl3 rol3 bqs4 yol2 bol2 | 0-1:3 1-2:0 1-4:2 2-5:0 3-4:1 4-5:1 | 5:2
thimble 6 | 3 | gfs2 bol2 rol4 rqs3 gqs3 bqs3 | 0-1:0 0-3:0 1-2:0 2-5:1 3-4:0 4-5:1 | 2:r 1:o
thimble 7 | 3 | yqs2 rol4 rfl4 yos4 bqs4 gol3 | 0-1:0 0-3:0 1-2:0 2-5:1 3-4:1 4-5:2 | 1:y 0:o
thimble 8 | 3 | gql2 gqs3 yfs2 bol3 bqs3 rol4 | 0-1:0 0-3:3 1-2:1 1-4:0 2-5:1 3-4:1 | 1:o 0:3 3:g
thimble 9 | 3 | yol3 gos3 bql2 rqs4 ros3 gqs4 | 0-1:0 0-3:1 1-4:2 2-5:1 3-4:3 4-5:0 | 5:q 4:r
thimble 10 | 3 | yfl2 gos4 rfl4 gfs3 yfl4 rfl2 | 0-1:3 0-3:1 1-2:3 1-4:0 3-4:2 4-5:1 | 1:y 0:4
thimble 11 | 3 | rqs3 ros2 bqs3 bfs3 gfs2 yql4 | 0-1:0 0-3:2 1-2:0 1-4:1 2-5:2 4-5:3 | 3:3 0:r
thimble 12 | 3 | rfl4 bos3 bos4 yol4 yfl4 gol4 | 0-1:0 0-3:3 1-2:3 1-4:3 2-5:3 4-5:2 | 1:4 2:o
thimble 13 | 3 | bfl2 gqs2 rfl3 gqs4 bfl4 ros3 | 0-1:0 0-3:0 1-2:0 2-5:3 3-4:1 4-5:0 | 2:4 1:s
thimble 14 | 3 | bqs4 rol3 gfl2 yqs4 gfs2 yol3 | 0-1:1 0-3:0 1-2:3 2-5:0 3-4:3 4-5:0 | 4:y 5:s
thimble 15 | 3 | rql2 bql3 gfs2 rql3 yqs2 gqs2 | 0-1:2 0-3:3 1-2:3 1-4:1 2-5:3 3-4:3 | 4:2 1:q 1:2
thimble 16 | 3 | gol4 yfs3 yqs3 rql2 gql4 rfs3 | 0-1:3 0-3:1 1-2:3 1-4:0 2-5:0 4-5:3 | 1:f 2:q
thimble 17 | 3 | bfs4 gfl3 rol2 yqs4 yql2 rol3 | 0-1:2 0-3:0 1-4:3 2-5:0 3-4:0 4-5:0 | 2:y 5:4 1:r
thimble 18 | 3 | bfs3 gqs3 yqs2 gol4 rqs2 rqs3 | 0-1:2 0-3:3 1-2:3 2-5:1 3-4:0 4-5:0 | 2:q 3:r 1:r
thimble 19 | 3 | gfs4 bqs3 yqs3 bql3 rol4 rol3 | 0-3:0 1-2:3 1-4:1 2-5:3 3-4:3 4-5:0 | 4:o 1:l
thimble 20 | 3 | bfl4 bfl3 yfl2 ros4 gfl3 rfl2 | 0-1:2 0-3:2 1-2:1 1-4:2 2-5:0 4-5:2 | 3:4 5:2
thimble 21 | 3 | yfl3 bol4 gfl3 ros4 gfs2 bql3 | 0-1:2 0-3:0 1-4:0 2-5:1 3-4:0 4-5:0 | 3:l 4:4
thimble 22 | 3 | bos4 bqs4 yql2 yql4 gol4 gfl4 | 0-1:3 0-3:2 1-2:0 2-5:3 3-4:3 4-5:1 | 1:l 4:o
thimble 23 | 3 | rqs2 bqs3 gfl2 yfl3 rfl2 yql3 | 0-1:3 0-3:2 1-2:0 2-5:2 3-4:0 4-5:3 | 2:3 1:l 4:3
thimble 65536 | 3 | yos3 rql2 gol4 rqs2 gol3 yol3 | 0-1:0 0-3:3 1-2:3 2-5:3 3-4:0 4-5:1 | 5:g 4:o
thimble 99999 | 3 | ros2 yos3 bfs4 yql3 gfl4 bos3 | 0-1:0 0-3:2 1-2:0 1-4:2 2-5:0 4-5:0 | 5:f 1:3
thimble 20270105 | 3 | rfl3 gos2 yos4 bql2 ros2 gqs2 | 0-1:3 0-3:0 1-2:3 2-5:1 3-4:0 4-5:0 | 3:l 0:q
thimble 20270106 | 3 | rqs4 bos3 yfs2 gql3 rqs3 yfl4 | 0-1:3 1-2:0 1-4:2 2-5:0 3-4:0 4-5:1 | 4:3 5:3 1:s
thimble 20270107 | 3 | yql2 bfl3 rqs4 gfs3 gos4 yol2 | 0-1:0 0-3:0 1-4:0 2-5:0 3-4:1 4-5:0 | 4:o 2:g
thimble 20270108 | 3 | gfs2 bol4 gol4 yql4 bql4 yfs2 | 0-3:0 1-2:0 1-4:0 2-5:3 3-4:3 4-5:3 | 3:4 2:y 0:y
thimble 20270109 | 3 | gol2 rol2 gfs2 bol3 rql3 bfs4 | 0-1:0 0-3:0 1-2:0 2-5:0 3-4:3 4-5:2 | 3:2 4:r 1:r
thimble 20270110 | 3 | rfs2 bqs2 gfs2 rqs4 bqs4 yfl3 | 0-1:3 0-3:3 1-2:0 1-4:2 2-5:1 3-4:2 | 0:b 1:b 4:2
thimble 20270111 | 3 | bos4 rfs4 gfs4 gol3 bol4 rol4 | 0-1:0 0-3:2 1-2:3 1-4:1 2-5:2 4-5:3 | 0:g
thimble 20270112 | 3 | bfs2 ros3 yol3 rfs3 yfl3 bfl2 | 0-3:3 1-2:3 1-4:2 2-5:2 3-4:0 4-5:3 | 3:2 4:l
thimble 20270113 | 3 | bos4 gfs4 yfs4 yfs2 bos3 gol3 | 0-1:1 0-3:0 1-2:3 1-4:2 2-5:1 3-4:3 | 3:s 5:g
thimble 20270114 | 3 | gol3 yfs4 rqs2 yol4 gfl3 rql2 | 0-3:3 1-2:2 1-4:0 2-5:1 3-4:0 4-5:3 | 3:s 1:4
thimble 20270115 | 3 | yol3 bqs2 bqs4 rql2 gos2 gqs2 | 0-1:3 1-2:0 1-4:3 2-5:0 3-4:1 4-5:1 | 5:q 4:s 1:s
thimble 20270116 | 3 | rql3 gql3 yql4 rql4 bos3 yfl4 | 0-1:3 0-3:3 1-2:3 1-4:0 3-4:1 4-5:0 | 0:3 5:l
thimble 20270117 | 3 | gol4 rqs4 gol2 yol2 rqs3 yqs4 | 0-1:3 0-3:1 1-2:0 1-4:3 3-4:1 4-5:0 | 1:2 0:4 2:4
thimble 20270118 | 3 | gql3 rfs4 bfs2 rql3 gql2 bos2 | 0-1:3 1-2:3 1-4:0 2-5:0 3-4:3 4-5:2 | 2:q 1:g 5:r
thimble 20270119 | 3 | ros2 gol4 bql4 bol4 gol2 rqs2 | 0-1:3 0-3:0 1-4:1 2-5:1 3-4:3 4-5:3 | 3:l 2:q 0:q
thimble 20270120 | 3 | rfs4 rql2 bql3 yql3 bfs4 gol3 | 0-1:3 0-3:0 1-2:0 1-4:0 3-4:1 4-5:2 | 4:3 2:b
thimble 20270121 | 3 | rql4 gos3 rql3 gfl2 bqs4 bql4 | 0-1:1 0-3:0 1-2:3 2-5:1 3-4:3 4-5:0 | 4:q 5:s 3:4
thimble 20270122 | 3 | rqs3 bol2 gfs3 yql4 rqs2 gos2 | 0-3:0 1-2:1 1-4:0 2-5:1 3-4:1 4-5:2 | 1:y 3:s
thimble 20270123 | 3 | rqs2 yfs3 yqs2 gfs4 gol4 rqs3 | 0-1:3 0-3:3 1-4:0 2-5:2 3-4:0 4-5:0 | 3:r 0:r
thimble 20270124 | 3 | rqs3 rqs2 bos3 yqs3 yfl3 gol4 | 0-1:3 0-3:0 1-4:3 2-5:1 3-4:0 4-5:0 | 0:3 3:l
thimble 20270301 | 3 | bol2 rol3 yqs4 yfs3 rol4 bfs2 | 0-1:0 0-3:1 1-2:0 1-4:2 2-5:0 4-5:3 | 1:o 3:b 0:4
thimble 20271231 | 3 | gol4 bos4 yqs2 yfs3 gfs3 rqs2 | 0-1:0 0-3:3 1-4:0 2-5:1 3-4:1 4-5:3 | 0:y 3:q
thimble 20280229 | 3 | bos4 rfs4 bql2 gfl3 gos4 ros2 | 0-1:0 0-3:2 1-2:1 1-4:1 3-4:0 4-5:1 | 3:s 0:r 2:o 4:b
thimble 99999999 | 3 | yfl4 gos2 ros2 gos3 bos2 bos3 | 0-1:3 0-3:3 1-2:0 1-4:3 3-4:3 4-5:3 | 3:2 1:3 4:b 0:3
pincushion 0 | 3 | gfl2 yql2 bos2 yfs3 rfs3 gfs3 yfl2 bol2 gol2 | 0-1:3 0-3:0 1-2:1 2-5:3 3-4:1 3-6:3 4-7:0 5-8:1 6-7:2 7-8:3 | 7:b 5:2 2:o
pincushion 1 | 3 | bfl2 yfs4 yfl4 yol4 rfl3 rql2 gqs3 gos4 rql3 | 0-1:2 0-3:0 1-2:0 2-5:2 3-4:3 3-6:2 4-5:0 5-8:2 6-7:1 7-8:3 | 5:g 7:3 1:f 2:4
pincushion 2 | 3 | bfs3 rql4 yql3 bol4 gfs3 gfl3 bfs2 gfs2 rol4 | 1-2:3 1-4:2 2-5:0 3-4:3 3-6:0 4-5:2 4-7:1 5-8:1 6-7:3 7-8:0 | 5:l 3:s 6:b
pincushion 3 | 3 | yfl3 rqs4 yqs4 gos4 gfs2 bol2 gqs4 bol3 ros4 | 0-1:3 0-3:3 1-4:3 3-4:3 3-6:0 4-5:2 4-7:0 5-8:1 6-7:1 7-8:0 | 3:g 6:f 5:f
pincushion 4 | 3 | yfl3 rfs2 yql2 yfl4 rfl2 gol4 gos4 bol3 gqs4 | 0-1:1 0-3:3 1-2:2 1-4:1 2-5:3 3-4:3 3-6:0 4-5:0 6-7:3 7-8:0 | 7:f 0:l 8:3
pincushion 5 | 3 | ros4 bfs4 gfs4 gol4 rqs2 bol4 yol3 rol4 gol3 | 0-1:0 1-2:3 2-5:1 3-4:0 3-6:0 4-5:3 4-7:3 5-8:3 6-7:3 7-8:2 | 5:r 6:g 7:g 3:r 1:g
pincushion 6 | 3 | yfs4 gqs4 rfs3 bfl3 bql2 gql2 rql2 yfl4 gql3 | 0-1:0 1-2:1 1-4:1 2-5:3 3-4:3 3-6:3 4-5:0 4-7:3 6-7:2 7-8:0 | 8:3 7:b
pincushion 7 | 3 | yfs2 rql3 rqs3 bfs4 gfl4 rfl4 gfl3 bfl4 gol3 | 0-1:3 0-3:3 1-2:0 1-4:1 2-5:1 3-6:0 4-5:3 4-7:1 5-8:2 6-7:3 | 3:l 2:s 6:r
pincushion 8 | 3 | gol3 yfl4 gfl4 bqs3 rfs2 gqs2 rol4 bqs2 bfs3 | 0-3:3 1-2:2 1-4:0 2-5:3 3-4:2 3-6:1 4-5:0 5-8:1 6-7:2 7-8:0 | 4:g 7:2 5:4 6:f
pincushion 9 | 3 | yqs3 bql2 gol4 rqs3 gfl4 bol4 rol4 bqs3 yql2 | 0-1:3 0-3:1 1-2:3 1-4:1 3-4:1 3-6:3 4-5:3 4-7:0 5-8:3 7-8:0 | 8:y 4:b 2:g
pincushion 10 | 3 | gql2 gfl3 ros2 yfl3 bfs4 bfl3 gqs2 rfl4 bos4 | 1-2:0 1-4:1 2-5:3 3-4:3 3-6:0 4-5:1 4-7:2 5-8:0 6-7:1 7-8:0 | 5:l 7:4 2:g
pincushion 11 | 3 | bol2 gol3 yqs3 ros3 yfl4 yfs4 rqs2 rol3 gqs4 | 0-1:3 0-3:0 1-2:3 1-4:1 3-4:0 3-6:1 4-5:1 4-7:2 5-8:0 7-8:0 | 5:f 6:4 4:2 7:s
pincushion 12 | 3 | bos2 rql2 yol3 gos2 yol4 yql4 gfs4 rfs2 rql4 | 0-1:0 1-2:2 1-4:3 2-5:0 3-4:1 3-6:2 4-5:1 4-7:0 5-8:3 7-8:3 | 7:q 5:l 0:q 3:r 6:f 1:2 8:4
pincushion 13 | 3 | yfs3 rfs2 gfs2 yqs3 ros4 gql3 yql3 rfl3 gol3 | 0-3:3 1-2:3 1-4:3 2-5:0 3-4:2 3-6:2 4-7:1 5-8:1 6-7:2 7-8:3 | 3:s 6:l 1:q 3:r
pincushion 14 | 3 | gos2 yfl2 gos4 bfl3 gqs4 yfl3 bol2 bqs3 rfl4 | 0-3:2 1-2:1 2-5:0 3-4:0 3-6:0 4-5:2 4-7:0 5-8:0 6-7:0 7-8:3 | 7:3 0:f 5:q 2:b
pincushion 15 | 3 | bfl2 gol3 yqs4 bfs2 rqs4 gfl2 bqs2 rfs2 gos3 | 0-1:2 0-3:2 1-2:3 2-5:1 3-4:1 3-6:3 4-5:3 4-7:0 5-8:1 6-7:0 | 3:r 4:f 2:l 7:l
pincushion 16 | 3 | gfl3 bos3 rfl4 bfs3 yqs4 gol4 yqs2 bfl2 rfl3 | 0-1:2 0-3:3 1-2:0 1-4:1 3-4:1 3-6:0 4-7:0 5-8:3 6-7:2 7-8:1 | 2:q 0:s 1:b
pincushion 17 | 3 | rol3 rfs4 yol3 gql2 yos2 gql4 gql3 rfs2 bos3 | 0-1:1 0-3:0 1-2:3 1-4:0 3-4:1 3-6:3 4-5:3 4-7:2 5-8:2 7-8:0 | 3:2 1:f 4:y 2:2
pincushion 18 | 3 | bfs2 yol4 gqs3 yfl4 bos2 bfs3 gql3 gos2 rol4 | 0-3:3 1-2:1 1-4:3 2-5:3 3-6:0 4-5:3 4-7:0 5-8:0 6-7:0 7-8:1 | 2:s 6:g 3:y 1:b 3:f
pincushion 19 | 3 | rql3 gqs4 gqs2 yfl3 rqs2 gol3 rfl3 yqs2 yos2 | 0-1:3 0-3:0 1-2:0 1-4:1 2-5:1 4-5:0 4-7:3 5-8:1 6-7:2 7-8:3 | 6:r 7:r 0:3 8:2 1:l 4:2 3:o
pincushion 20 | 3 | yfl3 gfl2 gql3 yos4 bfl4 bql4 yos3 ros4 bfl2 | 0-1:0 0-3:3 1-2:1 1-4:3 3-4:1 3-6:0 4-5:2 4-7:3 6-7:1 7-8:0 | 6:q 7:b 5:y 1:b 2:l
pincushion 21 | 3 | gql4 yfs3 rol4 yos3 gol2 bos3 gql2 bfl2 rqs4 | 0-1:2 0-3:1 1-2:0 3-4:1 3-6:0 4-5:3 4-7:0 5-8:0 6-7:0 7-8:3 | 6:4 4:3 8:q 1:4
pincushion 22 | 3 | rfs3 rfl4 gol4 bos2 yfs3 gfl4 rqs3 yfl4 bqs3 | 0-1:3 0-3:3 1-2:0 1-4:0 2-5:3 4-5:1 4-7:0 5-8:3 6-7:0 7-8:1 | 6:3 0:f 2:r 5:3
pincushion 23 | 3 | yfs4 gql3 bql3 gql4 yfs3 rqs4 bol2 gfs4 bos3 | 0-3:0 1-2:1 1-4:1 2-5:0 3-6:0 4-5:1 4-7:2 5-8:3 6-7:0 7-8:1 | 3:s 7:q 8:l 2:y
pincushion 65536 | 3 | yol2 bqs4 yqs4 bfl3 yos3 bqs3 rqs4 ros2 ros3 | 0-1:0 0-3:0 1-2:3 2-5:3 3-6:0 4-5:2 4-7:3 5-8:2 6-7:0 7-8:3 | 6:o 7:q 4:y
pincushion 99999 | 3 | bol3 bql2 yfs3 rfl4 gol3 gol4 gol2 yql4 rfs4 | 1-2:0 1-4:3 2-5:1 3-4:1 3-6:2 4-5:3 4-7:1 5-8:2 6-7:1 7-8:2 | 2:r 6:g 0:f 8:r
pincushion 20270105 | 3 | rfs4 gfs2 yol4 yos4 yql3 rqs2 bqs2 rfs2 bol3 | 0-1:0 0-3:0 1-2:2 1-4:3 3-4:3 3-6:3 4-5:3 4-7:0 5-8:0 6-7:0 | 4:f 3:q
pincushion 20270106 | 3 | ros3 yol4 rol4 gol4 yfs3 rfs3 bfs3 bqs3 bql3 | 0-3:2 1-2:3 1-4:0 2-5:0 3-4:1 3-6:3 4-5:3 4-7:3 6-7:2 7-8:1 | 3:b 1:l 5:f 8:y
pincushion 20270107 | 3 | yql3 gos3 bos2 bol3 yol3 yql4 bos4 gos4 rfs4 | 0-1:3 0-3:3 1-2:0 1-4:1 2-5:1 3-4:1 3-6:0 4-5:3 5-8:2 7-8:1 | 6:y 7:r 1:s 3:4
pincushion 20270108 | 3 | yol4 bfs3 yqs2 rol3 gfl2 yfl2 bql4 rfl3 bol3 | 0-1:0 0-3:3 1-2:1 1-4:1 2-5:1 4-5:1 4-7:0 5-8:3 6-7:1 7-8:2 | 6:r 5:f 7:4 0:r
pincushion 20270109 | 3 | yos4 yfl2 yqs2 rfs3 ros3 rqs3 bql3 bql2 bfl3 | 0-1:3 0-3:3 1-2:0 1-4:0 2-5:0 4-5:1 4-7:2 5-8:0 6-7:0 7-8:3 | 6:2 1:s 4:f 0:f
pincushion 20270110 | 3 | bqs4 yol4 yfl4 gol2 yfs4 bfs2 bqs2 rfs4 ros3 | 0-3:0 1-2:3 1-4:1 2-5:2 3-6:3 4-5:0 4-7:1 5-8:3 6-7:0 7-8:1 | 7:r 5:4 0:b 6:f 2:q
pincushion 20270111 | 3 | gfs2 rqs4 yol2 gfs4 gos4 yol3 bol4 rql2 rfs2 | 0-1:0 0-3:0 1-4:2 3-4:2 3-6:0 4-5:1 4-7:0 5-8:0 6-7:3 7-8:2 | 3:f 1:o 6:2
pincushion 20270112 | 3 | bql3 bfl3 gql3 rql2 rqs2 bol4 yqs4 rfs2 yfs4 | 0-1:1 1-2:1 1-4:3 2-5:0 3-4:1 4-5:2 4-7:1 5-8:3 6-7:3 7-8:0 | 8:f 7:3 2:4 6:b 4:q 0:3 1:y
pincushion 20270113 | 3 | yqs4 bql2 gol2 rfl2 yfs3 yfs4 gfs4 gos4 bol2 | 0-3:0 1-2:2 1-4:3 2-5:2 3-6:2 4-5:3 4-7:0 5-8:0 6-7:2 7-8:3 | 4:4 7:g 0:g 3:f 5:y 2:q
pincushion 20270114 | 3 | yfl3 yos3 bos2 ros2 rfl2 rql3 bqs3 yol4 bql3 | 0-1:0 0-3:2 1-2:3 1-4:1 2-5:2 3-4:0 3-6:0 4-5:2 4-7:2 5-8:0 | 3:q 1:q 6:l
pincushion 20270115 | 3 | rfl4 rqs2 bfl4 bql4 gqs2 bos2 yfl3 yqs3 yqs2 | 0-1:2 0-3:0 2-5:0 3-4:3 3-6:2 4-5:0 4-7:3 5-8:3 6-7:2 7-8:1 | 0:3 4:y 7:r
pincushion 20270116 | 3 | rfs4 bol4 rfs2 gfl4 gfs2 bol3 rfs3 bql3 yol2 | 0-3:3 1-2:3 1-4:3 2-5:0 3-4:0 3-6:1 4-5:0 4-7:3 5-8:1 6-7:1 | 2:g 8:o
pincushion 20270117 | 3 | gos2 rfl2 rfs2 yqs3 bql2 gfs2 gos3 rol3 bfs2 | 0-1:1 0-3:0 1-2:0 1-4:1 3-4:3 4-5:3 4-7:1 5-8:2 6-7:3 7-8:0 | 8:b 0:l 3:f
pincushion 20270118 | 3 | bos4 gol3 bfl3 rqs2 gql3 rfs2 bfl4 gql2 yqs2 | 0-1:0 0-3:0 1-2:3 3-4:1 3-6:1 4-5:2 4-7:3 5-8:0 6-7:0 7-8:0 | 1:3 8:4 3:2
pincushion 20270119 | 3 | yfl2 rqs3 rol3 bqs4 gol2 bfl2 yol3 gfl2 rfs2 | 0-1:0 0-3:2 1-2:3 1-4:2 2-5:0 3-4:3 3-6:0 4-5:0 4-7:3 5-8:0 | 4:y 7:g
pincushion 20270120 | 3 | gql4 bfl2 rql2 rfs3 yos3 rql4 gos4 yql4 yfs3 | 1-2:0 1-4:1 2-5:0 3-4:1 3-6:0 4-5:1 4-7:0 5-8:1 6-7:0 7-8:2 | 1:3 8:b 5:y
pincushion 20270121 | 3 | bqs3 gfs2 gol2 yfs2 rql2 yos3 bfl2 gfl2 rol4 | 0-1:0 0-3:3 1-2:2 1-4:0 2-5:0 4-5:2 4-7:1 5-8:2 6-7:0 7-8:2 | 6:2 5:l 0:2 7:l 3:g
pincushion 20270122 | 3 | rfl4 gqs2 rfs3 bos3 yol2 gfs2 bfs3 gfs3 bfl3 | 0-1:0 0-3:0 1-2:2 1-4:3 2-5:0 3-6:3 4-5:1 5-8:0 6-7:1 7-8:0 | 7:f 8:g
pincushion 20270123 | 3 | rol4 bql2 gfs3 yol4 bqs2 rql2 gos2 rfs3 gol2 | 0-3:3 1-4:1 2-5:1 3-4:0 3-6:0 4-5:0 4-7:1 5-8:0 6-7:3 7-8:1 | 7:q 4:y
pincushion 20270124 | 3 | gol4 rql2 bfs2 bfl2 gos4 yql2 yqs3 yfs3 bos4 | 0-1:1 0-3:0 1-2:0 2-5:0 3-4:3 3-6:1 4-5:0 4-7:0 5-8:1 6-7:0 | 6:y 5:l 1:g
pincushion 20270301 | 3 | gfs3 yfs3 rqs2 rql2 yfl3 gfl3 gqs3 rql4 bfl3 | 0-1:3 0-3:2 1-2:3 1-4:2 3-4:3 3-6:0 4-7:1 5-8:1 6-7:3 7-8:3 | 3:3 0:y 6:s 5:b
pincushion 20271231 | 3 | gql3 yfs2 yqs3 yqs2 gql4 bfs2 rol3 gol4 bfl3 | 0-1:0 0-3:3 1-2:0 2-5:1 3-4:1 4-5:3 4-7:1 5-8:1 6-7:2 7-8:0 | 2:r 4:2
pincushion 20280229 | 3 | bfs3 bfs4 gfl2 yqs2 yos3 rqs3 yos4 rql2 rol4 | 0-1:0 0-3:3 1-2:0 1-4:2 2-5:2 3-4:1 3-6:1 4-7:0 5-8:0 7-8:1 | 8:s 4:r 2:y 7:l
pincushion 99999999 | 3 | yqs2 rqs2 rol3 gol3 gql3 bqs4 gfs2 bql4 bol3 | 0-1:3 0-3:0 1-4:0 2-5:1 3-4:2 3-6:0 4-7:2 5-8:0 6-7:3 7-8:1 | 1:g 4:r 0:r
workbasket 0 | 4 | yos3 rfs2 bos3 yfl2 bfl4 rqs2 gfl2 gol4 yqs2 yol3 gos3 bfs4 | 0-1:0 1-2:0 1-5:0 2-3:0 2-6:1 4-5:1 4-8:0 5-6:0 5-9:1 6-10:0 7-11:2 8-9:3 9-10:0 10-11:3 | 8:l 5:r 4:y
workbasket 1 | 4 | yfs3 bfs4 bql2 rol3 rql2 rol2 rfs4 gql4 gol3 bql3 gfl4 gfs4 | 0-1:3 0-4:0 1-2:1 1-5:1 2-3:1 2-6:0 3-7:0 4-5:3 4-8:1 5-6:0 6-7:3 6-10:1 7-11:2 9-10:1 | 9:o 1:g 4:2 5:q 10:g 3:r 0:g
workbasket 2 | 4 | rqs4 bfl3 bol4 rqs2 yol3 yfs2 rql3 yol2 gqs4 yfl2 bqs4 rqs3 | 0-1:0 0-4:3 1-2:3 1-5:3 2-3:0 2-6:0 3-7:3 4-5:1 5-6:0 6-7:1 6-10:1 7-11:2 9-10:3 10-11:0 | 10:3 5:r 8:3 3:o 11:l 7:2 6:f
workbasket 3 | 4 | yql2 yqs2 yql4 bos2 yfl3 bfs2 gos4 bos4 gql4 gfl3 ros2 gql2 | 0-1:3 0-4:3 1-2:1 2-6:1 3-7:3 4-5:0 4-8:3 5-6:0 5-9:3 6-7:0 6-10:2 7-11:3 9-10:0 10-11:1 | 5:f 1:g 4:b 10:y
workbasket 4 | 4 | bfs4 bos4 gfl4 rol2 rol4 gfl3 yqs4 yos4 bos2 bfl3 yfs4 ros2 | 0-1:0 0-4:0 1-2:0 1-5:1 2-6:2 4-5:3 4-8:3 5-6:3 5-9:2 6-7:1 6-10:0 7-11:1 9-10:1 10-11:0 | 4:o 11:y 3:2 10:2 2:4 9:b 0:f
workbasket 5 | 4 | rqs2 gql3 yfs4 yql4 yfs2 yqs2 ros2 gos3 gql4 bql4 ros3 bqs2 | 0-1:1 0-4:0 1-2:3 1-5:0 2-3:0 2-6:1 3-7:3 4-5:0 4-8:0 5-6:3 6-7:2 7-11:1 9-10:1 10-11:3 | 7:r 10:y 3:g 8:2 9:g
workbasket 6 | 4 | gqs3 gfl3 yqs2 yqs4 gol2 bqs2 yfl4 rol2 yol4 rol4 gfs3 bol3 | 0-1:1 0-4:0 1-2:0 1-5:3 2-3:0 2-6:3 3-7:0 4-8:1 5-6:2 5-9:0 6-7:2 7-11:3 8-9:0 10-11:0 | 0:y 6:o 11:r 4:l
workbasket 7 | 4 | gfs4 yfs3 bol4 yfs2 yfs4 gol3 yqs3 bfs4 gfl3 rfl4 gfs3 rql2 | 0-1:0 1-2:3 2-3:3 2-6:0 3-7:0 4-5:3 5-6:1 5-9:2 6-7:2 6-10:1 7-11:2 8-9:3 9-10:0 10-11:0 | 10:r 11:g 7:4
workbasket 8 | 4 | bfs3 bol4 gfs3 ros2 yfs2 bql4 rqs2 bqs2 gfs2 gfl3 rol4 yos2 | 0-1:0 0-4:0 1-2:3 1-5:3 2-3:0 2-6:1 3-7:3 5-9:2 6-7:1 6-10:1 7-11:1 8-9:0 9-10:3 10-11:3 | 3:q 5:g 11:o 8:f
workbasket 9 | 4 | bol4 bol2 gos4 yfs2 bol3 yol4 bql2 gqs2 gql2 gqs4 yos4 yfs4 | 0-1:3 1-2:0 1-5:3 2-3:0 4-5:1 4-8:3 5-6:3 5-9:0 6-7:0 6-10:3 7-11:1 8-9:1 9-10:0 10-11:0 | 5:l 1:s 2:2
workbasket 10 | 4 | bfs2 yol3 yql2 bos3 bos2 gql4 gfl2 rqs2 rol3 yos2 gfs2 yol4 | 0-1:0 0-4:0 1-2:0 1-5:0 2-3:1 2-6:0 4-8:1 5-6:0 5-9:2 6-7:0 6-10:3 8-9:0 9-10:1 10-11:3 | 6:s 1:g 0:3
workbasket 11 | 4 | yfs3 gfl3 ros4 rql2 gql3 bfs3 yos4 bql4 bos2 bql2 ros3 ros2 | 1-2:3 1-5:0 2-3:0 2-6:2 4-5:0 4-8:2 5-6:3 5-9:2 6-7:0 6-10:0 7-11:0 8-9:0 9-10:0 10-11:1 | 1:o 5:4 0:r
workbasket 12 | 4 | gol2 bql3 gfl3 yos2 gfl2 yos3 bql2 rqs3 bqs4 yos4 bos3 gql2 | 0-1:0 0-4:3 1-2:3 1-5:2 2-3:0 2-6:0 4-5:0 5-6:0 6-7:2 6-10:2 7-11:1 8-9:2 9-10:3 10-11:0 | 3:4 2:2 11:s 0:4
workbasket 13 | 4 | rql2 yos4 gos3 bfs3 yos3 yfs4 rql3 bfl2 gol3 bql2 gos4 rfs4 | 0-1:3 0-4:3 1-5:0 2-3:3 2-6:3 3-7:0 4-5:0 4-8:0 5-6:3 5-9:3 6-10:1 8-9:1 9-10:0 10-11:3 | 5:3 7:l 1:b 3:o 4:r
workbasket 14 | 4 | yos4 rol2 yol3 gfs2 bqs2 rql4 gql3 gfs4 bfs4 bqs4 rql3 gol2 | 0-1:3 0-4:2 1-2:1 1-5:0 2-3:1 3-7:3 4-5:1 5-6:3 5-9:0 6-7:1 7-11:0 8-9:2 9-10:2 10-11:0 | 1:g 9:y 10:f 8:3 6:3
workbasket 15 | 4 | rql4 bfs4 yos4 yfs2 bql3 rol4 yfs4 yql4 ros4 gfs2 rfs3 bol4 | 0-1:3 0-4:1 1-2:0 1-5:2 2-3:0 2-6:3 4-5:3 5-6:2 5-9:3 6-10:0 7-11:0 8-9:2 9-10:0 10-11:1 | 9:o 7:o 10:l 6:y 3:o
workbasket 16 | 4 | ros2 gqs4 bfs2 bol3 yol3 yos3 gql4 rql4 gfs2 bql4 bos3 ros3 | 0-1:3 0-4:1 1-2:0 1-5:1 2-3:3 3-7:1 4-8:0 5-6:3 5-9:0 6-7:0 6-10:3 7-11:3 8-9:3 9-10:1 | 6:3 0:b 10:2 3:b
workbasket 17 | 4 | gos4 yol4 bfs3 yfl4 rfl4 bol4 gfl4 yqs2 bfl3 gfs3 rol4 yol2 | 0-1:3 0-4:3 1-2:2 1-5:3 2-3:0 2-6:2 3-7:0 4-8:3 5-6:3 5-9:0 6-10:2 8-9:1 9-10:0 10-11:0 | 4:r 3:b 8:g
workbasket 18 | 4 | rfl2 gqs4 rqs4 yfl3 gql4 bos3 bos4 gfl4 gos4 bql4 rfl3 rql3 | 0-4:1 1-2:3 2-3:3 3-7:0 4-5:2 4-8:3 5-6:0 5-9:1 6-7:0 6-10:0 7-11:1 8-9:3 9-10:0 10-11:1 | 9:4 11:b 2:r 3:r 10:o
workbasket 19 | 4 | yql2 gol3 rol3 gfl3 bql4 rol2 gql2 yqs4 rql2 bol2 yfs2 rfs3 | 0-4:0 1-2:2 1-5:3 2-3:0 2-6:2 3-7:2 4-5:1 4-8:0 5-6:3 5-9:3 6-7:0 7-11:1 8-9:1 10-11:3 | 10:r 2:b 8:3 6:y
workbasket 20 | 4 | yos2 yqs3 ros2 rfs4 bfs3 bfs4 gol2 bfl4 rqs4 gos3 yfs3 yol3 | 0-1:0 0-4:0 1-2:2 2-3:2 2-6:0 3-7:1 4-5:0 4-8:0 5-6:3 5-9:3 6-10:1 7-11:2 8-9:2 10-11:2 | 11:2 8:r 4:3
workbasket 21 | 4 | bfs3 bql4 rfs3 gql4 rol4 gfs3 gql2 yql2 rql2 rql4 gqs2 bos3 | 0-1:3 1-5:3 2-3:2 2-6:0 3-7:3 4-5:0 4-8:3 5-9:0 6-7:0 6-10:1 7-11:3 8-9:3 9-10:1 10-11:1 | 5:4 4:r 3:l 1:g 6:3 10:s
workbasket 22 | 4 | rqs4 gfl2 gql4 gql2 bql4 bfl2 ros3 gqs4 yfl2 rol2 yos3 ros4 | 0-1:0 0-4:2 1-2:3 1-5:3 2-3:2 2-6:0 4-5:2 4-8:3 5-6:0 5-9:2 6-7:3 7-11:1 8-9:3 9-10:0 | 4:2 1:f 11:y 0:g
workbasket 23 | 4 | yos4 rfl3 rol3 bfs2 rfl2 gqs4 yfs4 bqs4 yql4 yfl4 bql4 rfl4 | 0-1:1 0-4:0 1-2:3 1-5:3 2-6:1 3-7:0 4-8:0 5-6:3 5-9:2 6-7:3 6-10:0 7-11:0 9-10:3 10-11:3 | 7:2 0:3
workbasket 65536 | 4 | bql4 yol4 gql3 bqs3 yql3 gol4 gos2 yfs2 bqs4 gol2 bql3 yfs4 | 0-1:3 0-4:0 1-2:1 2-6:2 3-7:0 4-5:0 4-8:0 5-6:0 5-9:3 6-7:0 6-10:1 7-11:3 8-9:1 9-10:3 | 4:y 10:3 8:4 11:s 6:4 1:b
workbasket 99999 | 4 | yfs4 yql4 bfs2 rol4 bql3 yol3 gol2 rql4 yfl4 bqs3 gol4 bos2 | 0-1:1 0-4:0 2-3:1 2-6:3 3-7:1 4-5:0 5-6:1 5-9:3 6-7:0 6-10:2 7-11:0 8-9:1 9-10:2 10-11:1 | 2:f 6:q 1:4 5:g
workbasket 20270105 | 4 | gol3 gqs3 rql3 yfl3 yol3 rfs4 yfs4 gqs4 gql3 rol3 rfl3 bfl3 | 0-1:3 1-2:3 1-5:1 2-3:2 2-6:3 3-7:3 4-5:3 4-8:2 5-6:3 5-9:0 6-7:2 7-11:2 8-9:1 10-11:0 | 1:3 3:3 6:3 10:y 4:r 0:q 8:l 5:r 11:4 7:r 2:q
workbasket 20270106 | 4 | yql2 bqs3 yol4 rfs4 gol2 bfs3 bol2 gql2 rfs3 gfs2 bql2 gfl2 | 0-1:0 0-4:1 1-2:3 1-5:0 2-6:0 3-7:0 4-5:0 5-9:2 6-7:0 6-10:0 7-11:1 8-9:3 9-10:1 10-11:2 | 4:2 6:f 5:f 2:b 9:g 3:4
workbasket 20270107 | 4 | yfs4 gol2 yfs2 gol4 yqs2 bqs2 rfl2 bol2 bol3 bql3 yol4 rfl4 | 0-1:3 0-4:2 1-2:0 1-5:1 2-3:3 2-6:0 3-7:0 4-5:3 4-8:3 5-9:3 6-7:3 6-10:0 7-11:2 9-10:0 | 7:l 3:b
workbasket 20270108 | 4 | yol3 bol3 yfl3 gfs3 yol4 gol3 bql4 rfs3 bql3 yql4 bql2 ros2 | 0-1:1 0-4:0 1-2:0 1-5:0 2-6:1 3-7:2 4-5:1 5-6:3 5-9:0 6-7:3 6-10:3 7-11:2 8-9:0 10-11:3 | 4:l 2:4 0:o 6:y 11:b
workbasket 20270109 | 4 | gol4 bfs2 gol3 bfs4 ros4 bqs4 rqs4 bos4 gql3 ros3 rfs4 gfl2 | 0-1:1 0-4:2 1-2:3 1-5:3 2-3:3 3-7:1 4-5:0 4-8:2 5-6:3 5-9:2 6-10:1 8-9:0 9-10:0 10-11:0 | 6:r 9:r 1:q 8:q
workbasket 20270110 | 4 | yos2 gqs2 rqs2 gfs2 rql4 bos3 yol2 gql4 ros2 bql4 yfs3 bfl4 | 0-1:3 0-4:0 1-2:3 1-5:0 2-3:0 2-6:2 4-5:2 4-8:1 5-6:0 5-9:3 6-7:0 7-11:1 9-10:1 10-11:1 | 4:2 0:r 10:o 11:s 5:o 8:2
workbasket 20270111 | 4 | rfl4 gql3 gos4 gqs2 yfl3 gos3 yql3 rql2 rqs3 yol4 yol3 rfs4 | 0-1:0 0-4:3 1-5:1 2-3:0 3-7:3 4-5:3 4-8:1 5-6:0 5-9:1 6-7:2 6-10:0 7-11:0 8-9:0 10-11:3 | 9:g 5:y 3:y 6:2
workbasket 20270112 | 4 | gol2 yfs3 rfs2 bql2 yqs4 gqs2 bql3 yfs4 gos4 ros4 yos4 gql3 | 0-4:1 1-2:2 1-5:0 2-3:3 2-6:1 3-7:3 4-5:1 4-8:0 5-6:3 5-9:3 6-7:0 6-10:0 7-11:1 9-10:1 | 7:o 4:g 8:3 0:o 10:2
workbasket 20270113 | 4 | ros4 rql4 rqs4 bql2 gos4 yql2 yos3 bfl2 gos3 rfs4 bfs3 yfl2 | 0-1:3 0-4:0 1-2:2 1-5:0 2-3:0 2-6:0 4-5:2 5-6:1 5-9:3 6-7:2 6-10:0 7-11:0 8-9:2 9-10:3 | 0:2 11:s 4:q
workbasket 20270114 | 4 | gol3 yql3 bos4 bfl2 gos2 rfs4 yol3 bfs4 yos4 bql2 rql3 rfl3 | 0-1:0 0-4:3 1-2:0 1-5:3 2-6:1 3-7:1 4-5:0 4-8:0 5-6:3 6-7:3 6-10:0 8-9:0 9-10:2 10-11:3 | 10:g 4:y
workbasket 20270115 | 4 | rql3 gfl2 rol4 bql3 yqs2 gfs3 gql3 rol2 rqs3 yql3 bql2 bol4 | 0-1:0 0-4:1 1-2:1 1-5:3 2-3:3 3-7:3 4-5:0 4-8:0 5-6:1 5-9:0 6-7:3 7-11:3 9-10:0 10-11:2 | 9:3 5:b 6:g
workbasket 20270116 | 4 | ros4 gos4 rqs3 bfl3 gol4 gos2 bqs2 yfs3 yfl3 gfl3 yfl2 yqs3 | 0-1:2 0-4:0 1-2:0 1-5:1 2-3:3 2-6:3 4-5:0 4-8:0 5-6:1 5-9:3 6-7:1 6-10:3 7-11:0 8-9:2 | 4:2 0:q 6:l
workbasket 20270117 | 4 | yol3 ros3 bqs4 gqs4 bfl2 bfs4 yql3 gql4 rfl2 gqs3 gqs2 yol2 | 0-1:3 0-4:0 1-2:0 1-5:1 2-6:2 3-7:1 5-6:3 5-9:1 6-7:1 6-10:0 7-11:0 8-9:0 9-10:0 10-11:1 | 11:l 9:o 6:s
workbasket 20270118 | 4 | bqs3 bqs2 rfl2 yol3 bql2 gql2 bql3 rfl4 yfl3 gqs2 gos4 yfl4 | 0-1:0 0-4:3 1-2:3 2-3:3 2-6:0 3-7:2 4-5:1 4-8:0 6-7:2 6-10:0 7-11:3 8-9:0 9-10:0 10-11:0 | 8:3 11:l 6:3 2:2 5:y
workbasket 20270119 | 4 | yql2 ros2 yfs3 rql2 gql2 bql2 gos3 yqs2 bfl4 ros4 rfs2 yfl4 | 0-4:0 1-2:0 1-5:3 2-3:3 2-6:1 4-5:1 4-8:3 5-9:2 6-7:0 6-10:0 7-11:0 8-9:3 9-10:2 10-11:0 | 2:l 1:2 6:r 0:r 4:2 3:y
workbasket 20270120 | 4 | gfl3 ros2 bos2 bql3 yos2 yol4 rql3 rqs3 yql3 bfs2 rfs4 yol2 | 0-1:1 0-4:3 1-5:0 2-3:0 2-6:1 3-7:0 4-5:3 4-8:0 5-9:0 6-7:1 6-10:0 8-9:1 9-10:1 10-11:3 | 4:y 9:l 1:q 2:o 11:s 5:y
workbasket 20270121 | 4 | bos3 yos3 yol4 bfs4 rfl4 yfl4 bqs4 gql2 rqs3 yol3 rqs4 rfl2 | 0-1:0 0-4:0 1-2:3 1-5:1 2-6:2 3-7:3 4-5:0 4-8:1 5-6:3 6-7:2 7-11:0 8-9:3 9-10:3 10-11:0 | 4:o 11:2 5:f 7:f
workbasket 20270122 | 4 | bqs4 rql4 yos4 yfs4 yos3 rol2 yol3 rfs2 bos3 rqs4 bol3 bol4 | 0-1:3 0-4:1 1-2:3 1-5:3 2-3:1 3-7:1 4-5:0 4-8:2 5-6:3 5-9:0 6-7:3 7-11:2 8-9:0 9-10:3 | 7:4 9:s 6:3 6:b
workbasket 20270123 | 4 | rql2 bql4 bqs4 gfl4 yfl4 rfl4 bqs2 rqs2 bqs3 yos3 gos4 gfs3 | 0-1:0 0-4:0 1-5:0 2-6:3 3-7:1 4-5:0 4-8:1 5-6:1 5-9:0 6-7:3 6-10:1 7-11:0 8-9:3 10-11:1 | 11:l 8:r 1:y 4:b
workbasket 20270124 | 4 | yql2 rfs2 yfs2 gql2 ros2 rfs4 gql3 bql3 bqs2 yfs4 gfs2 gfs3 | 0-1:3 0-4:0 1-2:1 2-6:0 3-7:3 4-5:3 4-8:1 5-6:0 5-9:3 6-7:0 6-10:1 7-11:0 8-9:2 10-11:0 | 4:f 5:2 7:f 11:y 1:2
workbasket 20270301 | 4 | yol2 gfs3 rol2 yql3 yfs2 gql4 rql4 rql3 rqs4 bfl2 bol2 gfl4 | 0-1:0 1-2:3 1-5:2 2-3:1 2-6:1 3-7:1 4-8:3 5-9:0 6-7:0 6-10:3 7-11:0 8-9:1 9-10:1 10-11:2 | 0:s 9:s 6:2 1:3
workbasket 20271231 | 4 | gfl4 gos3 gqs3 rql4 bol4 bos2 rol4 rfl2 bfl4 bql4 rql2 gfl2 | 0-4:0 1-2:0 1-5:1 2-3:3 2-6:1 3-7:2 4-8:0 5-6:1 5-9:1 6-10:2 7-11:3 8-9:1 9-10:3 10-11:1 | 0:s 10:r 8:b 7:g 2:b
workbasket 20280229 | 4 | yqs2 rol2 rfl3 gos2 yql4 bqs3 rol3 yfs2 bol4 gfl3 rqs3 yos2 | 0-1:3 0-4:1 1-2:0 2-3:1 2-6:1 3-7:1 4-5:3 4-8:0 5-6:0 5-9:2 6-10:1 8-9:3 9-10:3 10-11:0 | 1:q 3:2 7:y 6:4 3:y
workbasket 99999999 | 4 | bol4 bfs2 gqs2 yol3 bol2 yol2 rqs4 yos2 gol4 yfs2 gqs3 gol3 | 0-1:1 0-4:3 1-2:1 1-5:3 2-3:2 2-6:0 3-7:0 4-8:0 5-6:2 6-7:3 6-10:2 7-11:1 8-9:0 10-11:0 | 3:3 2:4 8:b 10:l 7:l 4:3 0:3
heirloom 0 | 4 | bos3 rfs4 yql4 ros2 rql4 gfs4 bql3 gfl3 yfs4 yqs4 bfs4 yql2 gql4 bos4 bfs3 yfs2 | 0-1:0 0-4:3 1-2:2 1-5:3 2-3:0 2-6:0 3-7:3 4-5:0 4-8:0 5-6:0 6-10:3 7-11:1 8-9:1 8-12:1 9-13:1 10-11:1 10-14:3 11-15:0 13-14:1 14-15:2 | 9:b 13:q 15:y 10:4 11:f 10:b 3:4 0:o
heirloom 1 | 4 | bos3 yol2 bql2 rfl3 bqs2 gfl4 yfl4 yfl2 gfl2 rfl4 rfs2 rfl2 yfs2 gfs4 bol4 bol2 | 0-1:2 0-4:0 1-2:1 1-5:0 2-3:3 2-6:0 3-7:2 4-8:3 5-9:3 6-7:0 7-11:2 8-9:1 8-12:3 9-10:3 9-13:1 10-14:2 11-15:3 12-13:0 13-14:0 14-15:1 | 8:o 12:q 11:g
heirloom 2 | 4 | gfl4 gql4 rol4 bos3 gol2 rqs3 gol3 yos2 yfs2 rfs3 yfl4 ros4 bqs4 gfl2 yqs3 ros2 | 0-1:2 0-4:0 1-2:2 1-5:0 2-3:0 2-6:0 3-7:0 4-5:3 4-8:0 5-6:2 5-9:1 6-7:0 7-11:1 8-9:2 8-12:1 9-10:1 10-11:0 10-14:0 11-15:0 14-15:1 | 7:s 14:y 9:4 4:o 15:r 3:2 0:r
heirloom 3 | 4 | rfs2 bqs2 rol4 yfs2 gos4 gol4 yqs3 yfs4 yql2 gfs3 bql2 bol4 gos3 bos3 gqs3 rol2 | 0-1:3 1-2:3 1-5:3 2-3:0 2-6:0 3-7:0 4-5:2 4-8:3 5-6:1 6-7:0 7-11:0 8-9:0 8-12:3 9-13:3 10-11:1 10-14:1 11-15:0 12-13:1 13-14:2 14-15:2 | 3:y 6:l 14:4 10:2 9:2 2:4
heirloom 4 | 4 | yqs3 gfs2 gqs3 rqs4 yos4 yql3 bol2 gos3 gol3 bos4 ros4 rfs4 rqs3 bol3 bfl4 yfl4 | 0-1:3 0-4:2 1-2:3 2-3:3 3-7:3 4-5:0 4-8:3 5-9:3 6-7:3 6-10:3 7-11:2 8-9:0 8-12:1 9-13:2 10-11:0 10-14:0 11-15:0 12-13:3 13-14:0 14-15:1 | 10:q 14:g 15:b 1:b
heirloom 5 | 4 | gqs3 bos3 rqs3 gqs2 bfs3 rql2 gol2 rql3 yol2 bql3 bol3 ros4 yql2 rqs4 bqs3 yol4 | 0-1:2 0-4:3 1-5:1 2-6:1 3-7:1 4-8:0 5-6:3 6-7:3 6-10:2 7-11:3 8-9:3 8-12:0 9-10:0 9-13:2 10-11:3 10-14:0 11-15:1 12-13:3 13-14:0 14-15:3 | 14:y 15:r 5:q 6:l
heirloom 6 | 4 | gfl3 rql2 rqs3 yql2 rqs2 gol4 gfl4 bql2 yfl3 yfl4 yfl2 bqs2 bos2 gos3 gql2 bos4 | 0-1:3 0-4:3 1-5:3 2-3:3 2-6:1 3-7:2 4-5:1 4-8:2 5-6:3 5-9:2 6-7:0 6-10:0 7-11:0 8-9:0 8-12:3 9-13:2 10-14:0 11-15:1 12-13:0 14-15:3 | 14:y 11:q 13:y 9:3 14:3
heirloom 7 | 4 | bqs4 bfs4 rfl3 bos4 rfs4 rql2 gol2 gol3 gol4 yqs3 rfl2 gqs4 bfs2 gos3 rol3 bfl2 | 0-1:1 0-4:1 1-2:3 1-5:2 2-3:0 2-6:2 3-7:0 4-5:0 5-6:0 5-9:3 6-7:1 6-10:3 7-11:3 8-12:0 9-10:2 9-13:2 10-11:2 10-14:0 12-13:3 14-15:1 | 8:r 14:y 5:b 7:3 0:4 6:l 3:g
heirloom 8 | 4 | yql3 ros3 rqs3 gos3 gql4 yol4 bfs3 yfl2 bol2 bfl2 bqs4 rqs4 yqs3 rqs2 bqs3 rfs3 | 0-1:3 0-4:0 1-2:2 1-5:3 2-3:0 3-7:3 4-5:1 4-8:0 5-6:3 6-10:0 7-11:0 8-9:1 8-12:1 9-13:1 10-11:3 10-14:0 11-15:1 12-13:0 13-14:2 14-15:3 | 0:s 3:f 13:o 12:l 1:b 7:3 9:r
heirloom 9 | 4 | gqs3 bql3 rql3 bfs2 gql3 bfl2 rfl2 yfs2 gql2 bqs4 bfs3 yqs4 yol2 yfl2 gfl2 gos3 | 0-1:2 0-4:0 1-2:1 1-5:2 2-6:3 3-7:0 4-5:0 5-6:1 5-9:1 6-7:3 6-10:3 7-11:2 8-9:0 8-12:3 9-13:1 10-11:3 10-14:0 11-15:3 12-13:0 14-15:1 | 13:l 15:g 14:y 7:r 5:q 6:2 4:o
heirloom 10 | 4 | gqs4 yos2 gqs2 bol4 rol3 gql3 gol3 bol3 yol3 bfs4 bol2 yos4 bqs2 gos4 yfl2 yql3 | 0-1:3 0-4:3 1-5:1 2-3:3 2-6:1 4-5:0 4-8:1 5-9:3 6-7:0 6-10:1 8-9:2 8-12:1 9-10:2 9-13:2 10-11:2 10-14:3 11-15:2 12-13:3 13-14:1 14-15:3 | 5:y 4:l 7:3 12:4 2:r
heirloom 11 | 4 | gql3 gqs4 rfl3 rfl2 bfl2 rfl4 yqs3 gql2 gql4 bql2 yfs3 bol4 gfl4 yfl4 yos3 yql4 | 0-1:0 0-4:0 1-2:3 1-5:1 2-3:3 2-6:3 4-5:3 5-6:1 5-9:3 6-7:2 6-10:2 7-11:3 8-9:2 8-12:3 9-10:0 9-13:0 10-14:2 11-15:1 12-13:2 13-14:3 | 5:s 3:3 13:r
heirloom 12 | 4 | bqs4 yos3 rfs4 gol2 rfs3 bos2 gfs2 gos4 gol3 rqs3 ros3 yfs3 bos3 gfl4 yfl3 rfs2 | 0-1:0 0-4:1 1-2:2 2-3:0 3-7:2 4-5:3 4-8:2 5-6:3 5-9:2 6-7:0 6-10:3 7-11:1 8-9:1 8-12:2 9-10:3 9-13:2 10-14:1 11-15:3 12-13:3 14-15:0 | 6:r 11:y 8:o 14:2 12:y 5:r 2:f 3:3 9:s 13:b
heirloom 13 | 4 | yfl2 gos3 yfl4 bol3 bqs3 ros3 bfl3 rql3 bos3 gos2 ros4 yqs4 rfl2 bql3 rql2 yos4 | 0-1:0 0-4:2 1-2:3 2-3:0 2-6:3 3-7:3 4-5:1 4-8:3 5-6:3 5-9:3 6-7:1 7-11:0 8-9:0 8-12:3 9-10:3 10-11:1 10-14:1 11-15:0 12-13:3 13-14:0 | 3:q 1:g 11:b 8:3 6:r
heirloom 14 | 4 | yfs3 yql3 gqs3 gfs3 rfs2 bql4 bos4 yos3 yfl3 gol4 bql2 rfs3 bol4 bos3 yol4 ros3 | 0-1:0 0-4:3 1-2:1 1-5:1 2-3:0 3-7:3 4-5:0 4-8:3 5-6:3 5-9:3 6-7:1 6-10:2 7-11:3 8-9:0 8-12:3 9-10:3 9-13:0 10-11:0 10-14:2 12-13:1 | 12:q 0:y 1:q 3:b 5:y 11:y
heirloom 15 | 4 | bos4 rfs4 rfl2 yfs3 rqs4 bol4 gos3 bos3 bfl2 bfs3 yos4 gfs3 ros4 gql3 yql2 ros3 | 0-1:2 0-4:0 1-2:0 1-5:1 2-3:3 2-6:3 3-7:0 4-5:0 4-8:0 5-6:2 5-9:0 6-7:0 6-10:2 7-11:1 8-9:1 9-10:3 10-14:0 11-15:3 12-13:1 13-14:1 | 13:f 10:4 14:r 8:r
heirloom 16 | 4 | rol2 rfl4 bol2 gfs3 rql2 yfl4 bos4 gfs4 yfl3 gol2 gfl3 yfs3 bqs4 yqs2 gos3 bqs2 | 0-1:1 0-4:2 1-2:1 1-5:0 2-3:1 2-6:3 3-7:1 4-5:0 4-8:0 5-6:1 5-9:3 6-7:0 6-10:1 7-11:1 8-12:2 10-14:3 11-15:3 12-13:0 13-14:1 14-15:0 | 13:q 12:4 14:y 9:f 1:f 2:g 15:2
heirloom 17 | 4 | gol3 bfl3 rql3 yfl3 gos2 yqs4 rol2 gql3 bol3 gfl4 gfl3 yqs3 bol4 rql4 yql4 rfs4 | 0-1:1 1-2:0 1-5:3 2-6:2 3-7:0 4-5:1 4-8:3 5-6:0 5-9:1 6-7:2 6-10:1 7-11:3 9-10:0 9-13:0 10-11:2 10-14:3 11-15:1 12-13:3 13-14:1 14-15:3 | 2:g 4:f 3:r 12:y 10:q 14:l 11:b 0:4
heirloom 18 | 4 | rfl2 rfl3 gos3 bos2 yqs3 bos3 bfs3 bfs4 gfl2 yfl2 rol2 rfs3 gol2 yql2 yql4 bol2 | 0-1:0 1-2:3 1-5:2 2-3:0 2-6:0 4-5:1 4-8:2 5-6:2 5-9:3 6-10:2 7-11:2 8-9:3 8-12:1 9-10:3 9-13:0 10-11:0 10-14:3 11-15:2 12-13:2 14-15:1 | 7:g 4:y 11:y 10:l 6:q
heirloom 19 | 4 | rql3 gfs3 yql3 ros2 ros3 bql4 gos4 bql3 rol2 bfl3 bfs3 gfl3 gfs4 yql4 gql3 ros4 | 0-1:3 0-4:3 1-2:3 1-5:2 2-3:1 3-7:3 4-5:3 4-8:0 5-6:2 6-7:3 6-10:1 8-9:2 8-12:3 9-13:3 10-11:0 10-14:2 11-15:1 12-13:3 13-14:3 14-15:3 | 9:y 10:3 11:g 7:f 8:g 2:2 7:s 8:f
heirloom 20 | 4 | rfs3 rfs4 rfs2 bos2 yos2 rol3 yos4 bqs2 bql4 gql4 yql3 bql3 rql3 bfl3 gql3 yqs4 | 0-1:0 0-4:0 1-2:0 1-5:1 2-3:3 2-6:0 3-7:2 4-5:1 4-8:0 5-6:0 5-9:3 6-7:3 7-11:1 9-13:2 10-11:0 10-14:3 11-15:0 12-13:0 13-14:1 14-15:3 | 5:r 1:4 14:4 12:4 2:g 15:4 8:g
heirloom 21 | 4 | bos2 gfs2 yos3 rfl3 gqs2 bfs4 rql4 yfl2 yfs2 gql4 bqs3 bql3 rfl2 yql3 bfs2 gos3 | 0-1:3 1-2:1 1-5:1 2-3:0 2-6:1 3-7:0 4-5:3 4-8:1 5-6:3 5-9:0 6-7:0 6-10:0 8-9:3 8-12:0 9-10:2 9-13:1 10-11:3 10-14:1 11-15:0 13-14:3 | 0:l 12:g 9:g 15:4 8:f 0:y
heirloom 22 | 4 | yol3 yqs2 yfs4 yfs2 gqs2 gol3 rfl4 gql3 rfl3 rql4 bql4 yos2 rfs2 gol4 bfs2 bfs4 | 0-1:1 0-4:3 1-2:0 1-5:3 2-3:1 2-6:3 3-7:0 4-5:2 5-6:0 5-9:0 6-7:0 6-10:0 7-11:0 8-9:1 8-12:2 9-13:2 10-14:3 11-15:0 13-14:0 14-15:2 | 8:l 9:o 0:y 11:l 5:f 13:4 2:o 7:r 15:y 6:g 14:y
heirloom 23 | 4 | rql3 bqs2 bfs2 gol4 bfl3 gql2 yol2 rqs4 gfl2 gol2 bfs3 rqs3 yol4 gqs3 yfs4 yqs4 | 0-1:0 0-4:2 1-2:2 2-3:0 2-6:3 3-7:1 4-5:2 4-8:1 5-6:1 6-7:3 8-9:0 8-12:3 9-10:0 9-13:3 10-11:0 10-14:2 11-15:2 12-13:0 13-14:0 14-15:1 | 13:r 1:f 9:s 15:l 6:f 8:2 10:2 12:f
heirloom 65536 | 4 | rqs2 rol2 yol3 rfl2 yol4 bfl4 bfl3 yfl4 gfl2 yos2 yfs3 bos3 bfl2 gfs3 bql4 rfl4 | 0-1:3 0-4:0 1-2:3 2-3:2 2-6:2 3-7:3 4-5:1 4-8:0 5-9:0 6-7:2 8-9:2 8-12:2 9-10:2 9-13:1 10-11:1 10-14:0 11-15:3 12-13:2 13-14:0 14-15:3 | 15:2 14:2 11:g 3:f 7:o 1:4 5:r
heirloom 99999 | 4 | bql2 gos3 rfs3 ros2 gfl4 gol2 yfs3 yos3 gol3 bfs2 yfl4 ros3 bfl4 rql4 rfl4 bql4 | 0-1:0 0-4:3 1-5:0 2-3:1 2-6:0 4-5:3 4-8:3 5-6:1 5-9:1 6-10:1 7-11:0 8-12:3 9-10:0 9-13:3 10-11:0 10-14:0 11-15:1 12-13:0 13-14:1 14-15:2 | 10:4 0:f 9:g 1:r 8:f
heirloom 20270105 | 4 | bol2 rql3 bol3 bqs3 rol3 gql3 gol3 gol2 bql4 gos2 rol2 yfs4 yql3 yqs4 yql2 bol4 | 0-1:3 0-4:3 1-2:0 2-3:2 2-6:1 3-7:2 4-5:3 4-8:0 5-9:3 6-7:1 6-10:2 7-11:2 8-9:2 8-12:2 9-13:2 10-14:0 11-15:1 12-13:1 13-14:0 14-15:0 | 4:r 5:2 7:3 10:g 13:r
heirloom 20270106 | 4 | rqs4 gos4 bfl3 gqs4 bql2 yfs4 rfs2 yol4 bqs3 rfs3 bql3 rfl2 gfs2 yfs2 yqs4 bol3 | 0-1:3 0-4:2 1-2:3 1-5:0 2-6:1 3-7:0 4-5:1 4-8:1 5-6:3 5-9:3 6-7:3 7-11:0 8-9:1 9-13:0 10-11:0 10-14:0 11-15:3 12-13:0 13-14:2 14-15:2 | 3:o 6:2 15:g 4:s 7:f
heirloom 20270107 | 4 | bql2 rqs2 yfs3 bos3 rfs2 rol4 yol4 bol4 yol2 rfl3 gfs4 bol3 yos3 yol3 rqs3 bol2 | 0-1:3 0-4:3 1-5:3 2-3:0 2-6:3 5-6:2 5-9:3 6-7:0 6-10:2 7-11:3 8-9:3 8-12:1 9-10:3 9-13:2 10-11:1 10-14:0 11-15:2 12-13:1 13-14:0 14-15:1 | 8:4 12:o 7:r 15:3 14:4 3:q 2:2 9:b
heirloom 20270108 | 4 | rol2 rqs2 bqs4 ros2 bqs3 gfs3 yos2 yfs4 gfl4 yos4 gos2 rql2 yfl4 gol3 bqs2 bql4 | 0-1:0 0-4:3 1-2:3 1-5:3 2-3:0 2-6:1 4-5:2 4-8:0 5-6:0 5-9:2 6-7:3 6-10:0 7-11:0 8-9:0 8-12:2 9-13:1 10-14:0 11-15:1 12-13:3 13-14:0 | 3:3 1:2 9:o 0:o 7:g
heirloom 20270109 | 4 | yfs2 yqs4 gol3 rol2 rfs3 gol4 yfs4 rfs4 bfl3 bol4 ros2 bol3 bql3 gqs4 bol2 yol4 | 0-1:0 0-4:0 3-7:3 4-5:1 4-8:0 5-6:0 5-9:1 6-7:0 6-10:3 7-11:3 8-9:0 8-12:2 9-10:3 9-13:3 10-11:0 10-14:3 11-15:0 12-13:1 13-14:2 14-15:2 | 2:l 11:f 0:y 3:f 7:f 10:2 13:y
heirloom 20270110 | 4 | yos4 rqs4 bqs4 yfs3 bql4 bos4 bol2 gol2 yql2 bqs2 ros4 gfs3 gql3 gfl3 yql4 gql4 | 0-1:3 0-4:3 1-2:1 1-5:1 2-3:3 2-6:0 3-7:1 4-5:0 4-8:2 5-6:3 6-7:2 6-10:2 8-9:3 8-12:2 9-10:3 9-13:1 10-11:1 10-14:1 11-15:3 13-14:0 | 13:4 2:s 4:q 6:b 13:b 11:r
heirloom 20270111 | 4 | bql3 gfl2 bos3 gos2 gos3 gql4 rql2 yql4 yos2 yfs4 bql2 bfl3 bfl2 gfs2 yql2 yos4 | 0-1:0 0-4:3 1-2:1 1-5:3 2-3:2 2-6:3 3-7:3 4-5:0 4-8:0 5-6:2 6-7:0 6-10:0 7-11:3 8-9:2 8-12:3 10-11:3 10-14:3 11-15:1 12-13:3 14-15:3 | 13:2 4:g 6:l 3:l 9:y
heirloom 20270112 | 4 | bfs3 rfl2 gql4 rfs2 ros3 bfs2 yol4 gql2 ros2 rol2 bql2 bfl3 gqs4 bfl2 gol4 gol2 | 0-1:3 0-4:0 1-2:3 1-5:2 2-3:0 2-6:0 3-7:3 4-5:0 4-8:0 5-9:1 6-7:3 6-10:1 8-9:0 8-12:3 9-10:3 10-11:2 10-14:3 11-15:3 12-13:0 14-15:1 | 8:f 2:o 7:2 6:g 0:s 10:l 9:2
heirloom 20270113 | 4 | bfl3 yqs3 gfs2 rol4 bfs4 gql3 yql4 rfs2 rfl2 bql3 gql4 rfl3 bos2 bfl4 rfs3 gos2 | 0-1:1 0-4:3 1-2:0 1-5:1 2-3:0 2-6:2 3-7:1 4-5:0 5-6:2 5-9:2 6-7:3 7-11:2 8-9:3 9-10:0 9-13:0 10-11:0 10-14:1 11-15:1 12-13:2 14-15:3 | 12:l 1:f 7:2 9:f 10:y 15:4 3:l 4:q 13:b 11:s
heirloom 20270114 | 4 | yos4 gfl3 bfl3 gfl4 rqs4 yqs3 bfl2 gol4 rqs3 gqs4 yfl4 bos4 rql3 bfl4 rfl3 ros3 | 0-1:1 0-4:0 1-2:2 1-5:2 2-3:3 2-6:0 4-5:0 5-6:2 6-7:3 6-10:3 7-11:0 8-9:3 9-10:0 9-13:0 10-11:0 10-14:3 11-15:0 12-13:2 13-14:2 14-15:2 | 11:l 13:b 7:o
heirloom 20270115 | 4 | bqs4 gqs4 ros4 yos3 gqs2 bfl2 gql4 rql4 rol2 yfl3 gql3 bol4 yol4 yos2 yfl2 gfs2 | 0-1:3 0-4:0 1-2:1 2-3:1 2-6:1 3-7:1 4-5:2 4-8:3 5-9:0 6-7:0 6-10:2 7-11:1 8-12:3 9-10:1 9-13:2 10-14:1 11-15:2 12-13:0 13-14:3 14-15:2 | 0:l 7:2 15:s 14:3 8:l 5:s 1:y 4:q
heirloom 20270116 | 4 | bos4 bqs4 gol2 gos2 gfs4 bfs4 rol3 rql4 yfs2 rfs4 bol3 bol2 rfl4 gfl3 yol2 rol4 | 0-1:2 0-4:3 1-2:2 1-5:3 2-3:1 2-6:0 3-7:1 4-5:1 4-8:3 5-6:0 5-9:0 6-7:0 6-10:3 7-11:3 8-9:1 9-10:1 10-11:0 10-14:3 12-13:0 14-15:2 | 12:f 13:b 6:y
heirloom 20270117 | 4 | ros4 gfl4 gfl3 rfl3 yfl3 rql4 bos2 gql4 yfs3 yql3 yos4 bqs4 rql3 bqs3 bos4 yos3 | 0-4:3 1-2:3 1-5:2 2-3:0 2-6:0 3-7:2 4-5:3 4-8:1 5-6:0 5-9:3 6-7:3 6-10:0 7-11:3 8-9:2 8-12:3 9-10:3 10-11:1 10-14:0 12-13:2 13-14:1 | 12:o 2:g 5:y 1:q
heirloom 20270118 | 4 | bfs3 bfs4 yfs4 rfs4 rol2 yol2 rfs3 gql4 rqs4 gfs3 yol3 bos3 gqs4 rqs3 yfl2 gfs4 | 0-1:0 0-4:0 1-2:1 1-5:3 2-3:0 3-7:0 4-5:3 4-8:0 5-6:3 5-9:3 6-7:2 6-10:0 7-11:3 8-9:0 8-12:1 9-13:3 10-14:1 11-15:3 13-14:3 14-15:0 | 14:f 8:o 10:y 9:r 12:o 5:g
heirloom 20270119 | 4 | rfs3 gql3 yql2 yql4 gos4 rol4 rfl4 bol4 gql4 yos3 yos2 yol4 rql2 gqs4 gqs2 rql4 | 0-1:3 0-4:3 1-5:0 2-3:3 2-6:1 3-7:3 4-5:1 4-8:3 5-6:2 6-10:1 8-9:2 8-12:3 9-10:0 9-13:0 10-11:0 10-14:3 11-15:2 12-13:0 13-14:1 14-15:3 | 11:l 6:r 12:g 10:2 4:4 3:r 7:y
heirloom 20270120 | 4 | gol3 rol3 gos2 bql2 yql4 gfs2 gqs2 rfs2 rfs3 bol4 bqs2 yol4 rqs2 gfs3 bfl3 rol4 | 0-1:0 0-4:3 1-2:3 1-5:1 2-3:0 2-6:3 3-7:0 4-5:3 4-8:3 5-6:0 5-9:0 6-7:2 6-10:3 7-11:1 8-9:1 8-12:0 9-13:2 11-15:0 12-13:0 13-14:3 | 13:q 10:4 15:3 5:3 12:b 6:b
heirloom 20270121 | 4 | gol4 rfl4 rfs3 bqs2 yql3 bfs2 rfs4 rfl3 bfl2 yol3 bol2 yqs4 gfl4 rfs2 gol3 yfl3 | 0-1:3 0-4:0 1-2:0 1-5:3 2-6:3 3-7:2 4-5:1 4-8:3 5-6:1 6-7:2 6-10:3 8-9:3 8-12:0 9-10:1 10-11:0 10-14:2 11-15:1 12-13:2 13-14:3 14-15:3 | 1:y 6:2 13:3 12:g 14:f 7:l 3:l 10:f 15:l 2:s 8:2
heirloom 20270122 | 4 | bfl3 rfl3 gfl3 gqs2 rfl4 yql2 bos4 bos3 bfl4 gos3 yqs4 gqs3 yqs2 rfs3 bqs4 gqs4 | 1-2:2 1-5:1 2-3:3 2-6:0 3-7:1 4-5:0 4-8:0 5-6:2 5-9:3 6-7:3 7-11:3 8-9:0 8-12:3 9-10:2 9-13:1 10-11:2 10-14:3 11-15:1 12-13:3 13-14:2 | 7:b 9:y 4:b 8:l
heirloom 20270123 | 4 | yfl2 gfs3 gfs2 rfs2 bqs2 yol2 rqs3 rfl4 gos4 bfl4 rfl2 gos2 yol4 gqs4 yfl4 rqs4 | 0-1:0 0-4:2 2-3:3 2-6:1 3-7:3 4-5:3 4-8:3 5-6:3 5-9:2 6-7:1 6-10:2 7-11:1 8-12:3 9-10:3 10-11:2 10-14:1 11-15:0 12-13:0 13-14:3 14-15:3 | 0:2 15:3 3:b
heirloom 20270124 | 4 | rfs4 bfl3 bfs4 yqs4 gql2 gqs2 bol3 yfl2 bfl4 rol2 rfl3 yfs2 gqs3 yol2 bql3 gos2 | 0-1:3 0-4:0 1-2:0 1-5:0 2-3:3 2-6:3 3-7:0 4-5:3 4-8:0 5-6:2 5-9:2 6-7:0 7-11:2 9-10:3 9-13:0 10-14:3 11-15:2 12-13:2 13-14:0 14-15:2 | 5:q 3:o 6:y 7:q 11:y 13:2
heirloom 20270301 | 4 | ros4 yql4 rol2 bql2 gqs2 gqs3 yos2 bfl2 yql3 rol4 gql4 bfl4 gql3 yql2 yos3 ros2 | 0-1:3 0-4:3 1-2:0 2-3:0 2-6:1 4-5:0 5-6:3 6-7:0 6-10:0 7-11:0 8-9:3 8-12:3 9-10:3 9-13:0 10-11:0 10-14:2 11-15:3 12-13:1 13-14:1 14-15:1 | 7:4 6:2 10:q 11:r 0:f
heirloom 20271231 | 4 | yol3 gfs2 rfs2 gol3 gql3 yql4 yql3 rfs4 rol4 gql2 yqs4 bqs4 bql3 yfs2 gfl2 bql2 | 0-1:0 0-4:2 1-2:3 2-3:3 2-6:3 3-7:0 4-5:2 4-8:2 5-9:3 6-7:2 6-10:3 7-11:3 8-12:0 9-10:1 9-13:0 10-11:2 11-15:1 12-13:2 13-14:0 14-15:1 | 4:q 11:r 14:2 0:q 9:q 13:4
heirloom 20280229 | 4 | rfs4 rfs3 bql3 bql4 bfs3 gfs3 yol2 gfs4 bfs4 bql2 gol2 ros2 rqs2 gql4 yql2 gol4 | 0-1:1 1-2:3 1-5:0 2-3:0 3-7:0 4-8:3 5-6:1 5-9:1 6-10:0 7-11:3 8-9:3 8-12:1 9-10:2 9-13:1 10-11:0 10-14:3 11-15:3 12-13:3 13-14:1 14-15:0 | 0:l 5:q 7:b 11:g 10:o 15:r 9:l
heirloom 99999999 | 4 | yfl3 rql3 yqs2 bos4 bql3 rfs2 gfs4 ros4 ros2 yfl4 rqs4 yos4 bfl4 yfs2 gqs2 gfs2 | 0-1:0 0-4:1 1-2:3 2-6:1 3-7:2 4-5:0 4-8:0 5-6:3 5-9:0 6-7:3 6-10:3 7-11:2 8-9:1 8-12:3 9-10:0 9-13:2 10-11:3 10-14:0 11-15:2 12-13:3 | 15:g 1:f 5:r 8:g 1:b 0:g
