@./groups
=Groups_add_group#28c9ffb6 ab8d5e3b 524288 1b7480f0800100018010dd80000101cb1080cb108000018000010110dd80c93b8000010110dd800001808a4780000001
=Groups_add_group#6ff653a6 ab8d5e3b 131072 1b7480f0800100018010dd80000101cb1080cb108000018000010110dd80c93b8000010110dd800001808a4780000001
=Groups_adjust#09b3eb35 869a1eeb 1048576 abc38010dd80fc728000010100010110dd80cad9806e578000017e60d57e4ee37e00017800000100017ed10680bb348000010110dd80e5c58032d97e62bf80585b78bde680585b783f5280000001000001000001
=Groups_adjust#76c1075a 869a1eeb 1048576 abc38010dd80fc728000010100010110dd80cad9806e578000017c60d57d4ee37c00017700000100017fd10680bb348000010110dd80e5c58032d97c62bf80585b7bbde680585b7b3f5280000001000001000001
=Groups_adjust_group#7df5033d fb2a56a2 2097152 3e808000018000010110dd8056da80d10680bb348000010110dd80d10680bb3480000101253e8000018000028062bb8047647c000080000001000001
=Groups_adjust_group#b49d20ac fb2a56a2 1048576 3e808000018000010110dd8056da80d10680bb348000010110dd80d10680bb3480000101253e8000018000028062bb8047647b000080000001000001
=Groups_has_group#2222a40b 33663a09 8388608 909d801b7480253e80000101000080
=Groups_has_group#daef441a 33663a09 8388608 909d801b7480253e80000101000080
=Groups_merge#13a3c4af c53ee247 131072 3e808000018000010110dd803e808000018000010110dd80a3b880585b80000080000001000001
=Groups_merge#76342ab1 c53ee247 131072 3e808000018000010110dd803e808000018000010110dd80a3b880585b80000080000001000001
=Groups_min#5e11e68e 559e5206 1048576 3e808000018000010110dd8056da8000016c10dd800001800001014ee38010dd8040398000016c00010110dd80000080000001
=Groups_min#db8fd029 559e5206 1048576 3e808000018000010110dd8056da8000016e10dd800001800001014ee38010dd8040398000016e00010110dd80000080000001
=Groups_new#fbed125f f8ea1c00 32768 04ab80
=Groups_pop_max#639b3dad 40de9d4a 262144 3e808000018000010110dd8056da8000016e10dd800001010001804ee38010dd80569680c93b7f1b748425c18300017f9e0e7c1b747fe4cf7e00017cc93b011b740125c1019e0e011b7401e4cf01000101af29807a988010dd7c5de07c00017c1b7469f080696e576acad96a00016900010100017c00017fcad980aba17c080a7c0000012aa880589a755f7b8010dd80000180000101f23e8000010100018010dd80585b01000280585b8000018010dd71c2166e585b6e00016e00017110dd805a3869000180cad980af290100010100000110dd803cbe6900016900010110dd699e0e69d3716900016900010110dd6958ed69c93b011b740125c1010001019e0e011b7401e4cf01000101c93b691b746e25c16d9e0e691b746ce4cf6b00016900016900000100016900018000000100000100016e00010110dd80000080000001
=Groups_pop_max#c9ee2460 40de9d4a 262144 3e808000018000010110dd8056da8000016c10dd800001010001804ee38010dd80569680c93b7f1b748425c18300017f9e0e7b1b747ee4cf7d00017bc93b011b740125c1019e0e011b7401e4cf01000101af29807a988010dd7b5de07b00017b1b7401f080016e5701cad90100010100010100017b00017fcad980aba17b080a7b0000012aa880589a755f7b8010dd80000180000101f23e8000010100018010dd80585b62000280585b8000018010dd6fc2166d585b6d00016d00016f10dd805a3801000180cad980af290100010100000110dd803cbe0100010100010110dd019e0e01d3710100010100010110dd0158ed01c93b011b740125c1010001019e0e011b7401e4cf01000101c93b011b740125c1019e0e011b7401e4cf0100010100010100000100010100018000000100000100016c00010110dd80000080000001
=Groups_pop_min#61e4fedb 40de9d4a 2097152 3e808000018000010110dd8056da8000017510dd800001800001014ee38010dd80569680c93b7e1b748325c18200017e9e0e7e1b7481e4cf8000017ec93b011b740125c1019e0e011b7401e4cf01000101af29807a988010dd7e5de07e00017e1b7401f080016e5701cad90100010100010100017e00017ecad980aba17e080a7e0000012aa880589a7a5f7b8010dd80000180000101f23e8000010100018010dd80585b80000280585b6b00018010dd77c21675585b7500017500017710dd805a3801000180cad980af297f00017f00000110dd803cbe0100010100010110dd019e0e01d3710100010100010110dd0158ed01c93b011b740125c1010001019e0e011b7401e4cf01000101c93b011b740125c1019e0e011b7401e4cf0100010100010100000100010100018000000100000100017500010110dd80000080000001
=Groups_pop_min#d211d64e 40de9d4a 2097152 3e808000018000010110dd8056da8000016810dd800001800001014ee38010dd80569680c93b7c1b748125c18000017c9e0e7f1b7482e4cf8100017fc93b011b740125c1019e0e011b7401e4cf01000101af29807a988010dd7f5de07f0001771b747ff0807f6e5782cad98200017f00010100017f00017ccad980aba17f080a7f0000012aa880589a7a5f7b8010dd80000180000101f23e8000010100018010dd80585b80000280585b0100018010dd77c21676585b7600017600017710dd805a387f00017ccad980af298000018000000110dd803cbe7f00017f00017810dd7f9e0e7fd3717f00017f00017a10dd7f58ed7fc93b011b740125c1010001019e0e011b7401e4cf01000101c93b7f1b748325c1839e0e7f1b7482e4cf8100017f00017f00000100017f00018000000100000100016800010110dd80000080000001
=Groups_total#d75a931b cab8b435 32768 3e808000018000010110dd802a3280000001
=Groups_value#90601521 b832fe43 1048576 abc38010dd80fc728000010100010110dd80cad9806e578000017c60d57d4ee37c00017700000100017f04ba80000001000001
=Groups_value#ff0bbe06 b832fe43 1048576 abc38010dd80fc728000010100010110dd80cad9806e578000017e60d57e4ee37e00017800000100017e04ba80000001000001
@./src/buckets
=Buckets_exchange#c9569932 d2b89530 65536 a0fd80
=Buckets_new#e39a0ce1 62aef67a 32768 30fd80
=take_block#ba81287e 1f144dec 1048576 1b7480f0807b00017f10dd8000017bcb107fcb107f00017f00010110dd7fc93b7f00010110dd7f00017f000080000001
@./src/forest
=Forest_absorb#3094fd7e d119911e 32768 789580f8b080af20809c37735844802a327c19947f000001
=Forest_absorb#ab35f70a d119911e 65536 789580f8b080af20819c377e5844802a327d19947f000001
=Forest_insert_in_tree#75b820c1 9835d39b 262144 ff4380f8b080af20809c377ac86b801b7477f0807700010110dd77000177cb1001cb100100010100010110dd01c93b0100010110dd01000101916677b5a877cb10794c1c79c93b77c93b771b7479bb3477000177000177640b770001771b74770001772a3277000001ba7580b5a877cb10014c1c01c93b01c93b011b7401bb3401000101000177640b8000017f1b748000017f000180cb1082cad982000180000180cad982585b7e1b7482bb3480000080000001
=Forest_mend#0131869d 3f65efce 4194304 4039801b74854877841b748a661b8a1b748a0e398a103087000189bb348abb34840001801b748633f8860001801b74853d72841b748a846a8a10308000018abb348abb34840001801b748633f8862eb580c93b7fc93b7bcad98013757ea1e3820001712b47821b74853d72841b748a661b8a1b748a0e398a103088000188bb348abb34840001821b748833f8880001821b74853d72841b748a846a8a10308200018abb348abb34840001821b748833f888d44b8200017d00018100038213758135d17ec93b7ec93b7700017e00017e000001000080
=Forest_merge#419c3040 b730af72 131072 4039801b748525c1844039801b748525c184ea078010dd7d303b7a585b7a00017a10dd80585b7b10dd7ffd0979585b78000179836e7e9e0e7d43af7a00017e00017f000180000080
=Forest_merge#d363aa2d b730af72 131072 4039801b748525c1844039801b748525c184ea078010dd7b303b7a585b7a00017a10dd80585b7910dd7ffd0979585b77000179836e7f9e0e7f43af7900017f00017f000180000080
=Forest_new#ce3ab836 62aef67a 32768 30fd80
=Forest_pour#f430e126 5d6d69d5 65536 698680a3b8878e9887b5a881cb106f4c1c6fc93b6dc93b6d1b746fbb346d00016d000181bdf9870001801b7485bd5284585b82bb34842b4980585b80a3b880cb1082a3b88211e682585b801b7482bb348000008000006e
=Forest_pour#f4f2b33a 5d6d69d5 65536 698680a3b8878e9887b5a880cb10704c1c70c93b6ec93b6e1b7470bb346e00016e000180bdf9870001801b7485bd5284585b82bb34842b4980585b80a3b880cb1082a3b88211e682585b801b7482bb3480000080000072
=Forest_report_places#913ab292 ed2f3b60 1024 403980a3b88a22b78a000080
=Forest_report_places#a27f1c88 ed2f3b60 2048 403980a3b88a22b78a000080
=Forest_report_places#b4727727 ed2f3b60 32768 403980a3b88922b789000080
=Forest_report_places#f2e29339 ed2f3b60 16384 403980a3b88922b789000080
=Forest_root_for#1da0e175 adef906a 65536 6e5780000080121674f0807400010110dd74000174cb1001cb100100010100010110dd01c93b0100010110dd01000101077474000001
=Forest_root_for#32d1d4c8 adef906a 131072 6e5780000080121674f0807400010110dd74000174cb1001cb100100010100010110dd01c93b0100010110dd01000101077474000001
=Forest_root_for#9e9adff2 adef906a 8192 6e5780000001121680f0808000010110dd80000180cb1001cb100100010100010110dd01c93b0100010110dd01000101077480000001
=Forest_root_for#de025d20 adef906a 16384 6e5780000001121680f0808000010110dd80000180cb1001cb100100010100010110dd01c93b0100010110dd01000101077480000001
=Forest_size#d9509e8a 0b4667f9 131072 6e578032110120ef80
=Forest_tally#4ea655fc 62aef67a 131072 30fd80
=Forest_total#06ad2972 4e4b0279 131072 6e578032116ac93b80a3b888512588000080
@./src/lookahead
=Lookahead_new#72ad2584 00000000 32768 000080
@./src/pool
=Pool_add#2783d111 3f54749d 32768 1b7480f0807d00017f10dd8032117dcb107fcb107f00017f00010110dd7fc93b7f00010110dd7f00007f000001
=Pool_new#20c63815 00000000 32768 000080
=Pool_new#6c0040af 00000000 32768 000080
=Pool_new#939fcb03 00000000 32768 000080
=Pool_release#9f436595 d46542e1 32768 321180
=Pool_release#a8b1c677 d46542e1 1048576 321180
=Pool_release#e4a13a24 d46542e1 262144 321180
@./src/roster
=Roster_admit_to_vacancy#0f2a92ce 0b0b37d3 524288 abc3806e570110dd01af2901000101000001000301af2901000101000001000101baeb0100000100000110dd80000001c7ed8010dd80af2901000101000001000380af29010001010000010001803f5280000001000001
=Roster_admit_to_vacancy#8c31f279 0b0b37d3 524288 abc3806e570110dd01af2901000101000001000301af2901000101000001000101baeb0100000100000110dd80000001c7ed8010dd80af2901000101000001000380af29010001010000010001803f5280000001000001
=Roster_new#aa05d630 4f99c18e 32768 2a3280
@./src/trees
=Trees_add_branch#af66dace 9f1adbaa 32768 01148000017f000080
=Trees_add_leaf#ee488395 6d6c5596 131072 fc6e801b74854877841b748a661b8a1b748a0e398a103088000188bb348abb34840001801b748633f8860001801b74853d72841b748a846a8a10308000018abb348abb34840001801b748633f8862eb580c93b80c93b01c93b801b74854877841b748a661b8a1b748a0e398a103088000188bb348abb34840001801b748633f8860001801b74853d72841b748a846a8a10308000018abb348abb34840001801b748633f8862eb580c93b01c93b802a3280
=Trees_attach#11191b26 87512187 262144 6e5780585b72030a80af20809c377a2a3280
=Trees_crown#056ef835 d2b89530 131072 a0fd80
=Trees_grow#6ac37a95 8a7dba12 4096 6e5780e00380000001
=Trees_join#647c85ac 63cad43a 32768 2b008010dd80cdcb7f00018000028000017e00017d997b80472c8000017e00017dcb108030fd7a1b74846e5783570d830000012a3280000001
=Trees_new#9627ec23 4f99c18e 32768 2a3280
=Trees_plant#6b5dab6a f8ea1c00 32768 04ab80
=Trees_pop#3145add9 9521ea8b 262144 372f80403980403979ba0780
=Trees_push#a3073fcd 7ce330c3 262144 6e4880
=Trees_put#0915b531 a1e20dc5 262144 fc6e80cb1082de4882bb34806e578087c18087c179000080
=Trees_remove_leaf#ed11a7c7 e8eb9d41 131072 0001806b5680585b80cad980909d80aa2e79f080796d7c79af207d43af7c43af6f585b79cb107bde487bbb3479000279585b792a32802a3276
=Trees_settle#111ec13d 8734aa67 262144 00018010dd825de07f585b7f011473585b7100017300017ff2da82fbb380cb108259e982bb3480000180403980cb10824c1c82c93b80c93b801b7482bb3480000080000001
=Trees_shrink#30fe1845 44e43f26 4096 6e578010dd805bdb7510dd801b747cbe4877585b80000180000080000001
=Trees_split#f41f1cf9 7ab8979e 4096 ec7a801b748421e48330fd80
=Trees_summary#123267dc ecae9f7d 524288 31f0801b74833d72821b7488661b881b74880e3988103086000186bb3488bb34820001801b748633f8860001801b74833d72821b7488846a88103080000188bb3488bb34820001801b748633f886960b801b74833d72821b7488661b881b74880e3988103086000186bb3488bb34820001801b748633f8860001801b74833d72821b7488846a88103080000188bb3488bb34820001801b748633f886b2a780
