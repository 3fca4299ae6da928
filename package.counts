@./bells
=Bells_add#2d33ffea 2d86df65 65536 10dd8010dd7b00017a585b8010dd8000017b00017f2a3280
=Bells_admit#a0e4ce97 09455ba7 524288 abc38010dd7b3e8075585b6b00007b00007f
=Bells_has#9c3226d3 2f671a1d 1048576 1a7080
=Bells_take_due#9e95649b 00000000 524288 000080
=Bells_waiter_count#99d2058f 00000000 524288 000080
@./board
=Board_admit#655a04ba 1fabd70b 1048576 0001801b7481abc37e10dd7b7e34790ebb79000001bb347e000080
=Board_begin_closing#1d1e7192 15b301cf 16384 10dd80585b8093a280b78280000001
=Board_count#99b20459 9370c496 65536 10dd8000006610dd80cdcb80000280fcdf80000079
=Board_end_closing#3aa62c78 78e9e6fb 16384 70f680b78280000001
=Board_is_counted#9b483548 41ca43e8 262144 10dd803a607f00007c
=Board_leave#d2a12458 a6cece4b 131072 93a280b78280000001
=Board_open#5cf900e8 c2f14f48 262144 10dd8010dd803e80797e3477ffa177000001fcdf80
=Board_post#3aa92e59 5e53ef8f 131072 30f78000017e000080
=Board_take_finished_stand_ins#efc82ebc bf9201f2 131072 3e808010dd8000007e00007e
=Board_update#70ce24ee 167132b1 131072 00028000027f5c257d00017f10dd808e528000027c00007c00027fd15a7f00016c00027f3e807d00017d43af7d00017f00017f2a327f
@./desk
=Desk_announce#c628bea3 2fda058f 524288 3e808082517f585b7d00017f00017c585b801b748175c27e82517d585b0100017d00017bc6417e000080
=Desk_arrive#aac82f1f 293744d1 65536 10dd803e807e0000769daa804e747e2a3280
=Desk_arrive_to_read#485aa606 b192606e 262144 4b708000017b00017f000080
=Desk_begin_closing#53faf137 4f99c18e 16384 2a3280
=Desk_book_seats#ea94f709 62aef67a 8192 30fd80
=Desk_collect#fadbcef2 16755ca5 65536 10dd80585b80000101000080
=Desk_count#036bf039 adfc57be 65536 3e808004ab80000079
=Desk_cut_trace#5d3594ff a2976020 16384 3e808030fd7e00007e
=Desk_dismiss_stand_ins#33b3e496 385cbc3a 131072 abc38000007e43af7e1b747f75c27d825172585b0100017200017dc6417d00007e
=Desk_downgrade#63a0404a cad7507a 32768 a11280
=Desk_end_closing#7296805e 4d51b767 16384 825180585b01000080
=Desk_errand#925873bb 3252b574 131072 3e808000017f00017c2a3280
=Desk_headcount#eaf2cf2a 4f99c18e 524288 2a3280
=Desk_is_waiting#8369416b 4f99c18e 1048576 2a3280
=Desk_leave#86718767 abb565fd 524288 3e80803e807f585b0143af7f00017f10dd7cbb017700027c585b773e807b825174585b7400017400017b00017b43af7c2a3280
=Desk_may_have_reader#f5c8ca3c 030d2f9b 262144 3e80802a3201c7c680
=Desk_needs_closing#4e4305db ab676a3b 65536 3e80808e52809daa7a000080
=Desk_release#0e51afd3 92015ef0 32768 3e8080585b013e8080ba8a802a3280
=Desk_remove_trace#36dafaa2 4f99c18e 8192 2a3280
=Desk_standing#f5cbad3a a544df52 262144 1b7480585b805c250100028000007f00027c2a327c2a3201
=Desk_upgrade#6042de79 c08fbee0 32768 3e808000007882518000020143af0104ab01578780
@./events
=Visit_at_desk#975a60f6 00000000 1048576 000080
=Visit_is_at_desk#9baddd18 8af4d7c1 33554432 fcdf80
@./fairness
=Checker_add#a6163695 2cc1cf78 8192 10dd80000001abc380000080000001
=Checker_add_event#0647137c c31a4a29 65536 10dd80abc37f00017fabc38093a280b78280000001000001000001
=Checker_add_events#e4382c09 d08b8cfe 8192 0001801b748b10dd8b74798b00028b585b8b10dd8babc387000187000001c75e8b000080
=Checker_add_quiet_reads#284875e5 571598b7 262144 3a828084a17dcdcb7d00000110dd7f10dd7d585b7600027d3e807d00017dcb107d10dd7d10dd7d10dd7c3e807c585b7c00017600027d3e807c93a27ccdcb7c00000100017d00017f93a280b78280000001
=Checker_admit#3915f323 9b27f690 32768 abc38000000182518000017d93a280b78280000001
=Checker_apply#e3bd3081 1ed43871 65536 abc38030a47d10dd80abc37dabc37d43af7d10dd7f00027700027710dd773e8077000177000101585b7710dd7fabc37dabc37d00017d00000110dd7cabc3017e3401cdcb0100000110dd7c00027710dd773e8077585b7710dd7c00027cabc37c3e807b585b7700017c00017c00017c00017f00017f000080000001
=Checker_ask#04cbbcb3 c56210b0 32768 10dd80585b7f00017d000280585b7b00017f000280585b7b00017f2a3280
=Checker_check_nobody_is_due#d2007025 3f61b8b4 65536 10dd8000007d10dd7fabc37e00017a00017e00017e00017a43af7f1b748310dd82abc37f000001bb348200007f
=Checker_end_wait#15b3caf3 303f6c26 32768 abc38010dd80585b7f10dd80585b7b10dd80585b7b000080000001
=Checker_finish#7b568e98 2cc1cf78 8192 10dd80000001abc380000080000001
=Checker_has_waited_enough#5d7be328 0078a389 65536 abc3807d977c1b748074797e000080
=Checker_let_go#877065e1 b6208b69 4096 00028093a280cdcb80000001000080
=Checker_objection_to#d9ec6507 e2570085 65536 d5aa800002801b747c00007d00067f3e807d00007910dd7c00007babc379585b79000279000001abc37d585b7d00027d00027900000100007d000001
=count_whole_reads#9475aeb8 ab073667 262144 988c80b56e891b7489bb7e8910dd8910dd893e8089585b8900017e00028910dd89585b89000289cb1089abc37f10dd8900017c1b747f10dd7d1b7477103001bb347d3f7e89000080
=want_of#c1b2b488 0f1892ae 32768 00048000007f00007a00007a000001
@./journal
=Journal_book_seats#7239f816 8e0b7c77 8192 93a2806f9480000001
=Journal_collect#e8f9db7d 04bb30b8 65536 10dd8000017f7d977c10dd8000017c00027fcdcb7f7d970100017f0002800000772a3280
=Journal_cut#be32b184 df3ff4e6 8192 825180585b800001012a3280
=Journal_events_to_come#b1aeebbb ec60d41e 262144 9c8280
=Journal_hold_exit#8113b5c1 0191bda2 16384 3e8080000180000080
=Journal_is_on#7de413c7 00000000 2097152 000080
=Journal_make_room#5a1871f5 96302eb9 262144 3e808072197f00007c
=Journal_record_held_exits#aaf240a8 a4468f46 65536 0001801b7481f0807b00018010dd813e807b82517b585b7b00017b00010100017b000080
=Journal_remove_taken#0a3b7c5a 4f99c18e 8192 2a3280
@./line
=Line_first#c1d9b328 969fce0d 4194304 1b748093a27cf0807800017b10dd7c00017c00017f000080
=Line_join#748b859e 4f99c18e 524288 2a3280
=Line_remove_first#aef809af 4f99c18e 524288 2a3280
=Line_size#a5759256 00000000 524288 000080
@./names
=Names_forget#cb419131 c1d04584 262144 3e8080585b80000080
=Names_of#cae698dc 94efaee9 1048576 3e8080abc380000001000080
@./outbox
=Outbox_add#6225d5c0 00000000 8192 000080
=Outbox_end#c535bae6 a6cece4b 8192 93a280b78280000001
=Outbox_measure#77d1f506 efd32e76 8192 b829801b7482eddc80cb1080b78280000001
=Outbox_peek#1806d862 659f178b 8192 70f6801b7480000180000101000080
=Outbox_remove#d257a343 1cda7473 8192 a3b880000001cb1080cb108075698000018093a280b78280000001000001000001
@./phasegate
=Closing_cancel_cleanup#dd2d4c78 4f99c18e 16384 2a3280
=Gate_enter_by_desk#94c40522 1b746f24 262144 402b80825101000101000101585b013e808010dd80585b7b00008004ab01
=Gate_enter_in_line#e533cc29 5dfdfbdf 65536 3e8080702780c54901bb340110dd01000101000101585b0110dd01000101000101585b0175c28000008030fd012a3201
=Gate_read_upgradable#8ff72bd4 226fa55c 32768 abc380000080000001
=Gate_take_trace#bc63134b 3b7fbfad 8192 000280585b8043af801b7482abc380585b80000101bb3480cb1080c06d80000080000101000001
=Gate_wait_on_stripe#d5345b4c c0407496 262144 121680825101000101000101585b0175c28000008075c20130fd01000001
=Gate_write#0913077e 226fa55c 32768 abc380000080000001
=Lock_Gates_add_seats#b3361f94 4f99c18e 8192 2a3280
=Lock_Gates_arrive#02892ed5 4f99c18e 65536 2a3280
=Lock_Gates_arrive_to_read#993bc34d 4f99c18e 262144 2a3280
=Lock_Gates_begin_closing#3fe0646f 4f99c18e 16384 2a3280
=Lock_Gates_book_seats#12df280e 4f99c18e 8192 2a3280
=Lock_Gates_catch_up#28f9e119 4f99c18e 8192 2a3280
=Lock_Gates_collect#b60bf5d3 4f99c18e 65536 2a3280
=Lock_Gates_count#f6a1f236 4f99c18e 65536 2a3280
=Lock_Gates_cut_trace#8e00387d 4f99c18e 16384 2a3280
=Lock_Gates_downgrade#7ce5f27d 4f99c18e 32768 2a3280
=Lock_Gates_enter_stripe#aa3d8d67 4f99c18e 67108864 2a3280
=Lock_Gates_follow#d506256e 4f99c18e 1048576 2a3280
=Lock_Gates_hand_over#ddf010c1 4f99c18e 262144 2a3280
=Lock_Gates_is_waiting#ac13e755 4f99c18e 131072 2a3280
=Lock_Gates_is_waiting_on_stripe#f3d0a9f5 4f99c18e 524288 2a3280
=Lock_Gates_latest_notice#3c34a95a 4f99c18e 8192 2a3280
=Lock_Gates_leave#e3db7b2c 4f99c18e 524288 2a3280
=Lock_Gates_leave_stripe#79840f9c 4f99c18e 67108864 2a3280
=Lock_Gates_measure_trace#df18e6dd 4f99c18e 8192 2a3280
=Lock_Gates_peek_trace#b0c30123 4f99c18e 8192 2a3280
=Lock_Gates_release#e3dd9677 4f99c18e 32768 2a3280
=Lock_Gates_remove_trace#c33b40d8 4f99c18e 8192 2a3280
=Lock_Gates_ring#05bbf81f 4f99c18e 131072 2a3280
=Lock_Gates_upgrade#2106679e 4f99c18e 32768 2a3280
=Lock_add_seats#18baeeb2 2cf0ee33 8192 a70480
=Lock_add_seats#482d60c1 bc851808 8192 825180000180ce7f80
=Lock_arrive#18baeeb2 2cf0ee33 65536 a70480
=Lock_arrive#d916b034 f80f7bb4 65536 abc380a31176ce7f80
=Lock_arrive_to_read#18baeeb2 2cf0ee33 262144 a70480
=Lock_arrive_to_read#76e03281 8413a643 262144 579e80
=Lock_begin_closing#18baeeb2 2cf0ee33 16384 a70480
=Lock_begin_closing#b8174433 8413a643 16384 579e80
=Lock_book_seats#18baeeb2 2cf0ee33 8192 a70480
=Lock_book_seats#37a00154 8413a643 8192 579e80
=Lock_catch_up#09bac08f bc851808 8192 825180000180ce7f80
=Lock_catch_up#18baeeb2 2cf0ee33 8192 a70480
=Lock_collect#18baeeb2 2cf0ee33 65536 a70480
=Lock_collect#fc99965a 8413a643 65536 579e80
=Lock_count#18baeeb2 2cf0ee33 65536 a70480
=Lock_count#5482d53d 8413a643 65536 579e80
=Lock_cut_trace#18baeeb2 2cf0ee33 16384 a70480
=Lock_cut_trace#e3088429 f80f7bb4 16384 abc380a3117ece7f80
=Lock_downgrade#18baeeb2 2cf0ee33 32768 a70480
=Lock_downgrade#e69a40c5 fa04342c 32768 5e1280f4a980000001
=Lock_enter_stripe#18baeeb2 2cf0ee33 33554432 a70480
=Lock_enter_stripe#b0bf11cb c7f1866d 67108864 82518000027f00027fad0e7800017f74797f00010100027ff3917f93a27ff47a7f00000110dd720002711b7471a3b80110dd7100017193a2710ebb7100000100010100017000007f2a32652a3255
=Lock_follow#18baeeb2 2cf0ee33 1048576 a70480
=Lock_follow#f3975a0d dbbcad00 1048576 825180abc3807d977e00028000017c585b7f000080000061
=Lock_hand_over#18baeeb2 2cf0ee33 262144 a70480
=Lock_hand_over#4377f3be 8bac4260 262144 825180000180dc0d80
=Lock_index_of#02efb23b c1a48375 134217728 3e8080a3b8802a3201000080000001
=Lock_is_waiting#18baeeb2 2cf0ee33 131072 a70480
=Lock_is_waiting#62aa183b 8413a643 131072 579e80
=Lock_is_waiting_on_stripe#0578f3e3 bc851808 524288 825180000180ce7f80
=Lock_is_waiting_on_stripe#18baeeb2 2cf0ee33 524288 a70480
=Lock_latest_notice#18baeeb2 2cf0ee33 8192 a70480
=Lock_latest_notice#7efd0887 61117911 8192 54dc80
=Lock_leave#18baeeb2 2cf0ee33 524288 a70480
=Lock_leave#f4a7c13e a6041823 524288 5e1280585b7f2a3280
=Lock_leave_stripe#18baeeb2 2cf0ee33 33554432 a70480
=Lock_leave_stripe#4c5533c7 05a90fc5 67108864 82518000017fd7327f00016d3e807f00010110dd7f00000177b47f00007e
=Lock_measure_trace#18baeeb2 2cf0ee33 8192 a70480
=Lock_measure_trace#8b67e20b 8413a643 8192 579e80
=Lock_peek_trace#18baeeb2 2cf0ee33 8192 a70480
=Lock_peek_trace#55f948e8 8413a643 8192 579e80
=Lock_release#18baeeb2 2cf0ee33 32768 a70480
=Lock_release#a3730048 8413a643 32768 579e80
=Lock_remove_trace#18baeeb2 2cf0ee33 8192 a70480
=Lock_remove_trace#a5d9fd8b 8413a643 8192 579e80
=Lock_ring#18baeeb2 2cf0ee33 131072 a70480
=Lock_ring#3ff9ea3f 4f99c18e 131072 2a3280
=Lock_upgrade#18baeeb2 2cf0ee33 32768 a70480
=Lock_upgrade#4dcbb604 064bb164 32768 abc380a31178dc0d80
=Relay_cancel_cleanup#f3b3809b 4f99c18e 131072 2a3280
=Stay_cleanup#7a6be601 f8ea1c00 67108864 04ab80
=Stay_step#fac0036e 4f99c18e 33554432 2a3280
=Turn_cancel_cleanup#d11c97f7 4f99c18e 32768 2a3280
=Turn_cleanup#82ef6ce9 f8ea1c00 32768 04ab80
=Turn_downgrade#fb7bc00e 695fe3de 32768 300980825101000101000101585b0130fd80
=Turn_step#88d5f2cf 4f99c18e 32768 2a3280
=UpgradablePass_upgrade#b10ef03e 9c8ea746 32768 3e808055f5800000802a32012a3201
=WritePass_downgrade#b9fdf728 4f99c18e 32768 2a3280
=book_seats#06244d12 f8ea1c00 8192 04ab80
=catch_up#8f4f4b74 e3912a7a 8192 55f580585b01000080
=closing_stripes_if_needed#802c02a0 0c949f83 65536 001180000080702777825101000101000101585b01451b77000077
=closing_stripes_if_needed#8132f57e 184db83c 8192 abc380000074702780825101000101000101585b01fd0980000080
=closing_stripes_if_needed#cdaf954a 0c949f83 32768 001180000080702779825101000101000101585b01451b79000079
=deliver#c03ff86d 760ac7d6 131072 abc38043af7e000080
=gets_in#64967b02 b9ce86bf 262144 00048000007f0000013e807cbb010100007c000001
=go_round#1a0cf54c 62ba5343 131072 000180cb108575c28510dd85585b7d00018510dd85585b8400018110dd85000201585b010001011b7401ec8c010001011b7485bb3485000280585b7e0001801b7483ec8c81000080
=leave#e444b631 4d8c2b56 33554432 3e808075c28043af72000081
=lock_of#73cfd46b ea0621ff 67108864 b2a980
=prepare_stripe#4c03dbcd cdf30a68 8192 1b7480585b802a3280
=release#fd8c0939 62aef67a 32768 30fd80
=ring#3c994f8c 458acb7c 524288 10dd80585b7c000080
=run_errand#f60c8707 bed6e5ff 131072 10dd8012167ffd0901000101000101585b0143af7f2a3280
=show#781706b2 3e9940a3 32768 75c280585b01000080
@./recorder
=Record_add#ad68898d e9f4235d 1048576 00048000017900010193a280b78280000001000001
=Record_spell_out#4ff488e4 6d134bce 8192 0001801b748e00048e00018e585b85585b01bb348e000001000080
=Recorder_append#c1bed317 610c4c56 32768 abc3800001800001012a3280
=Recorder_cut#647289cb 17deb361 8192 1216801b748000007830fd80
=Recorder_end_run#d79fd532 5563e233 1048576 1b7480585b77000080
=Recorder_make_room#95e5e08a 68508e70 33554432 0002809d4d7900016d000079000080
=Recorder_new#94755127 00000000 65536 000080
=Recorder_record#b4d47900 400155be 1048576 00028030fd80000001
=Recorder_record_entry#129d7cff b7592c5d 33554432 0002803e8079585b6c93a278b78278000001000080
=Recorder_record_exit#12326db3 bfcdd00e 33554432 0002803e8079bb3479585b01000079000080
=Recorder_take_batch#f442733c a50e58c9 65536 abc38000007810dd800001800001012a3280
=Run_is_at#6721b5dd 36c33232 4194304 10dd80580680000072
=Run_spell_out#972dd6a0 3dc54bda 32768 cb1080cb1080cb1080baff801b7401a0d001dbd3010001801b748e58c48e00018ebb348e000080
=list_with_room#5d651187 45f4d9c4 8192 731b80cb1080cb1080c78a8054b3801b7401cb1001d029018cd101090301bb3401000101f080010001801b7401cb1001d029018cd101090301bb340100010110dd01f08001bb3401000080
@./stripe
=Stripe_add_seats#e9ecdc7c a6cece4b 8192 93a280b78280000001
=Stripe_catch_up#d4165038 4f99c18e 8192 2a3280
=Stripe_follow#82638ab6 369b9542 1048576 cb108000007710dd80585b7810dd80585b780001801b748000017f10dd807e3478cdcb7800000193a280cdcb80c7c680000001
=Stripe_give_up#9c435ed2 e37e4642 33554432 3e808042c901000080
=Stripe_hand_over#dd9c567a 82b38abb 262144 93a28075698000017e00017e000080000001
=Stripe_is_waiting#eb71fe6e c72a94cc 33554432 1b7480b78272000080
=Stripe_seats_wanted#d84ac0a9 c07cd1e4 8192 000280ad0e8000016f000280f2e78000006f
=Stripe_tally#3c8d6b94 00000000 1048576 000080
=Tally_add#cac82e7c 1c2bf51d 1048576 87c980b78280000001
@./turns
=Holder_ticket#6cdca960 4677264c 131072 00058000000110dd8000017d10dd7f00010100017f00017f000080000001
=Turns_add_readers#bf0a9279 fd9b5f35 16384 3e808093a2806f9480000001000001
=Turns_admit#5bcb55c0 0214ba81 1048576 10dd8000007273f280abc37f1b7478585b7710dd7fabc377585b7700017f00017f10dd7a00017700017a000080000001
=Turns_admit_readers_before#dafb4c0c aa66d617 1048576 000180abc3811b747e7e347dcdcb7d000001000080
=Turns_arrive#6ab8a02f 7c37fb09 524288 828c80585b7f585b79585b792a3280000001
=Turns_downgrade#8b2d8280 4f99c18e 32768 2a3280
=Turns_first_writer#90276e71 2719818f 1048576 abc38000017b00017f10dd80a2197a000080
=Turns_is_free_to_read#203d570f 68dc3e73 131072 abc38010dd80253e7900008000007a
=Turns_is_held_by#5b53dd6c 28704a22 131072 abc380253e80000080
=Turns_leave_reading#b2a6d9f4 32ca2b58 262144 1b74800000010df880
=Turns_pass_on#7cc7089b 4b1fae8b 65536 10dd8000000110dd8093a27ecdcb7e000001000280585b802a3280
=Turns_release#10dddb58 4f99c18e 32768 2a3280
=Turns_upgrade#0be1c1db efb53573 32768 10dd8036cc80000001
@./waitlist
=Waitlist_first#4ea123e2 26e97b91 131072 10dd809e657e00007e00000100007e
=Waitlist_join#4673d67a 6dbc77b0 32768 1b7480f0808000016710dd8000018000016710dd800001679e65809e657c00017c00000100017f000080
=Waitlist_remove#3d1f7f16 fb6c2bf6 32768 9e658010dd809e656d00016d00000100018010dd809e657c00017c00000100017f000080000001
