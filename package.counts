@./bells
=Bells_add#2d33ffea 2d86df65 65536 10dd8010dd7b00017a585b8010dd8000017b00017f2a3280
=Bells_admit#a0e4ce97 09455ba7 262144 abc38010dd7c3e8075585b6a00007c00007f
=Bells_has#9c3226d3 2f671a1d 524288 1a7080
=Bells_take_due#9e95649b 00000000 524288 000080
@./board
=Board_admit#655a04ba 1fabd70b 524288 0001801b7481abc37e10dd7c7e347a0ebb7a000001bb347e000080
=Board_begin_closing#1d1e7192 15b301cf 8192 10dd80585b8093a280b78280000001
=Board_count#99b20459 9370c496 65536 10dd8000006710dd80cdcb80000280fcdf80000079
=Board_end_closing#3aa62c78 78e9e6fb 8192 70f680b78280000001
=Board_is_counted#9b483548 41ca43e8 262144 10dd803a607f00007b
=Board_leave#d2a12458 a6cece4b 131072 93a280b78280000001
=Board_open#5cf900e8 c2f14f48 131072 10dd8010dd7f3e807a7e3478ffa178000001fcdf80
=Board_post#3aa92e59 5e53ef8f 131072 30f78000017e000080
=Board_take_finished_stand_ins#efc82ebc bf9201f2 131072 3e808010dd8000007e00007e
=Board_update#70ce24ee 167132b1 131072 00028000027f5c257d00017f10dd808e528000027c00007c00027fd15a7f00016c00027f3e807d00017d43af7d00017f00017f2a327f
@./desk
=Desk_announce#c628bea3 55c06b2c 524288 43af801b748100027eba8a7dc6417e000080
=Desk_arrive#aac82f1f af64abe4 65536 10dd803e807e0000769a28804e747e2a3280
=Desk_arrive_to_read#485aa606 2ec5f0e0 131072 56cc8000017c00017f000080
=Desk_begin_closing#53faf137 4f99c18e 8192 2a3280
=Desk_count#036bf039 d5648a5c 65536 3e80800001801b7481c6417e1b7480f0807b00018010dd80585b7b30fd80000079
=Desk_cut_trace#5d3594ff b5ca14ba 8192 3e8080abc37e585b7e0001012a327e00007e
=Desk_dismiss_stand_ins#33b3e496 91b95074 131072 abc38000007e43af7e1b747f00027dba8a73c6417d00007e
=Desk_downgrade#63a0404a cad7507a 32768 a11280
=Desk_end_closing#7296805e 4d51b767 8192 825180585b01000080
=Desk_errand#925873bb 3252b574 131072 3e808000017f00017c2a3280
=Desk_is_waiting#8369416b 4f99c18e 524288 2a3280
=Desk_leave#86718767 35447e77 262144 3e80803e807f585b0143af7f00017f10dd7cbb017800027c000177585b7c43af7c2a3280
=Desk_may_have_reader#f5c8ca3c 030d2f9b 262144 3e80802a3201c7c680
=Desk_needs_closing#4e4305db 1572e3ba 65536 0002808e52809daa7a000080
=Desk_record#e65a669d 7393195b 524288 00028082517f585b7d00007f00007d
=Desk_release#0e51afd3 92015ef0 32768 3e8080585b013e8080ba8a802a3280
=Desk_remove_trace#36dafaa2 4f99c18e 8192 2a3280
=Desk_standing#f5cbad3a a544df52 262144 1b7480585b805c250100028000007f00027d2a327d2a3201
=Desk_upgrade#6042de79 20f4c64a 32768 3e808000007810dd8000020143af0104ab01578780
@./events
=Visit_at_desk#975a60f6 00000000 1048576 000080
=Visit_is_at_desk#9baddd18 8af4d7c1 33554432 fcdf80
@./fairness
=Checker_add#a6163695 2cc1cf78 8192 10dd80000001abc380000080000001
=Checker_add_event#0647137c c7deb1d8 131072 10dd80abc37f00017fabc380775880b78280000001000001000001
=Checker_add_events#e4382c09 d08b8cfe 8192 0001801b748b10dd8b74798a00028b585b8a10dd8babc388000188000001c75e8b000080
=Checker_add_quiet_reads#284875e5 571598b7 262144 3a828084a17dcdcb7d00000110dd7f10dd7d585b7500027d3e807d00017dcb107d10dd7d10dd7d10dd7c3e807c585b7c00017700027d3e807c93a27ccdcb7c00000100017d00017f93a280b78280000001
=Checker_admit#3915f323 13817358 32768 abc38000000182518010dd8000017c7e3480b78280000001
=Checker_apply#e3bd3081 065a0294 131072 abc38030a47d10dd80abc37dabc37d585b7d10dd7f00027600027610dd763e8076000176000101585b7610dd7fabc37dabc37d00017d00000110dd7cabc3017e3401cdcb0100000110dd7c00027610dd763e8076585b7610dd7c00027cabc37c3e807c585b7600017c00017c00017c00017f00017f000080000001
=Checker_ask#04cbbcb3 4dcdccdf 32768 abc38010dd80585b7f10dd8010dd8010dd7f585b7b3e8080585b7b000080
=Checker_check_nobody_is_due#d2007025 274f5eba 65536 10dd80abc37f00017900017f00017f00017c1b748093a27cf0807800017b10dd7c00017c00017f1b748093a27ef0807a00017d10dd7e00017e00017e0001801b748410dd83abc380000001bb3483000080
=Checker_finish#7b568e98 2cc1cf78 8192 10dd80000001abc380000080000001
=Checker_has_waited_enough#5d7be328 921b765f 65536 1b748093a27bf0807700017a10dd7b7d977b1b748074797f000080
=Checker_let_go#877065e1 b6208b69 4096 00028093a280cdcb80000001000080
=Checker_objection_to#d9ec6507 01a572fa 131072 d5aa803e80801b747b00007c10dd7f10dd7f3e807d00007910dd7d10dd7d10dd7610dd7d00007c1b747893a278f0807400017710dd78585b7800027800000110dd761b747d93a27df0807900017c10dd7d585b7d3e807d00027800000100007d000001
=Request_is_to_write#7f5bd163 13d6a0c2 262144 10dd8010dd80253e80000080
=count_whole_reads#9475aeb8 ab073667 262144 988c80b56e8a1b748abb7e8a10dd8910dd893e8089585b8900017e00028a10dd89585b8900028acb1089abc37f10dd8900017d1b747f10dd7e1b7478103001bb347e3f7e89000080
=drop_ended#6d3cb289 c73f40a9 262144 0001801b748093a27ef0807a00017e10dd7eabc37e585b7e00027e585b7a000080
@./line
=Line_first#c1d9b328 969fce0d 2097152 1b748093a27cf0807800017c10dd7c00017c00017f000080
=Line_join#748b859e 4f99c18e 524288 2a3280
=Line_remove_first#aef809af 4f99c18e 524288 2a3280
=Line_size#a5759256 00000000 262144 000080
@./names
=Names_forget#cb419131 c1d04584 262144 3e8080585b80000080
=Names_of#cae698dc 94efaee9 524288 3e8080abc380000001000080
@./outbox
=Outbox_add#6225d5c0 00000000 8192 000080
=Outbox_end#c535bae6 a6cece4b 8192 93a280b78280000001
=Outbox_peek#1806d862 c8d2d131 8192 ee2c80
=Outbox_remove#d257a343 1cda7473 8192 a3b880000001cb1080cb108075698000018093a280b78280000001000001000001
@./phasegate
=Closing_cancel_cleanup#dd2d4c78 4f99c18e 8192 2a3280
=Gate_enter_by_desk#94c40522 9ad7e551 131072 402b80825101000101000101585b013e808010dd8075c27c585b0100008004ab01
=Gate_enter_in_line#e533cc29 5dfdfbdf 65536 3e8080702780c54901bb340110dd01000101000101585b0110dd01000101000101585b0175c28000008030fd012a3201
=Gate_read_upgradable#8ff72bd4 226fa55c 32768 abc380000080000001
=Gate_take_trace#bc63134b 1a61a985 8192 000280585b808251803e8080000080000101000001
=Gate_wait_on_stripe#d5345b4c c0407496 262144 121680825101000101000101585b0175c28000008075c20130fd01000001
=Gate_write#0913077e 226fa55c 32768 abc380000080000001
=Lock_Gates_arrive#02892ed5 4f99c18e 65536 2a3280
=Lock_Gates_arrive_to_read#993bc34d 4f99c18e 131072 2a3280
=Lock_Gates_begin_closing#3fe0646f 4f99c18e 8192 2a3280
=Lock_Gates_count#f6a1f236 4f99c18e 65536 2a3280
=Lock_Gates_cut_trace#8e00387d 4f99c18e 8192 2a3280
=Lock_Gates_downgrade#7ce5f27d 4f99c18e 32768 2a3280
=Lock_Gates_enter_stripe#aa3d8d67 4f99c18e 67108864 2a3280
=Lock_Gates_follow#d506256e 4f99c18e 1048576 2a3280
=Lock_Gates_hand_over#ddf010c1 4f99c18e 262144 2a3280
=Lock_Gates_is_waiting#ac13e755 4f99c18e 131072 2a3280
=Lock_Gates_is_waiting_on_stripe#f3d0a9f5 4f99c18e 524288 2a3280
=Lock_Gates_leave#e3db7b2c 4f99c18e 262144 2a3280
=Lock_Gates_leave_stripe#79840f9c 4f99c18e 67108864 2a3280
=Lock_Gates_peek_trace#b0c30123 4f99c18e 8192 2a3280
=Lock_Gates_release#e3dd9677 4f99c18e 32768 2a3280
=Lock_Gates_remove_trace#c33b40d8 4f99c18e 8192 2a3280
=Lock_Gates_ring#05bbf81f 4f99c18e 131072 2a3280
=Lock_Gates_upgrade#2106679e 4f99c18e 32768 2a3280
=Lock_arrive#18baeeb2 2cf0ee33 65536 a70480
=Lock_arrive#d916b034 dc55a6bb 65536 a64a80585b760001802a3280
=Lock_arrive_to_read#18baeeb2 2cf0ee33 131072 a70480
=Lock_arrive_to_read#76e03281 8413a643 131072 579e80
=Lock_begin_closing#18baeeb2 2cf0ee33 8192 a70480
=Lock_begin_closing#b8174433 8413a643 8192 579e80
=Lock_count#18baeeb2 2cf0ee33 65536 a70480
=Lock_count#5482d53d 8413a643 65536 579e80
=Lock_cut_trace#18baeeb2 2cf0ee33 8192 a70480
=Lock_cut_trace#e3088429 dc55a6bb 8192 a64a80585b7e00017e2a3280
=Lock_downgrade#18baeeb2 2cf0ee33 32768 a70480
=Lock_downgrade#e69a40c5 fa04342c 32768 5e1280f4a980000001
=Lock_enter_stripe#18baeeb2 2cf0ee33 33554432 a70480
=Lock_enter_stripe#b0bf11cb 3e82fa26 67108864 d15a801b747ff5787f93a27f42e27f00000110dd720002701b7470a3b80110dd7000017093a2700ebb7000000100010100016f00007f000052
=Lock_follow#18baeeb2 2cf0ee33 1048576 a70480
=Lock_follow#f3975a0d 55a2ffec 1048576 7ef080d46d6130fd80
=Lock_hand_over#18baeeb2 2cf0ee33 262144 a70480
=Lock_hand_over#4377f3be efeb6e43 262144 a1a580
=Lock_index_of#02efb23b c1a48375 134217728 3e8080a3b87f2a320100007f000001
=Lock_is_waiting#18baeeb2 2cf0ee33 131072 a70480
=Lock_is_waiting#62aa183b 8413a643 131072 579e80
=Lock_is_waiting_on_stripe#0578f3e3 8413a643 524288 579e80
=Lock_is_waiting_on_stripe#18baeeb2 2cf0ee33 524288 a70480
=Lock_leave#18baeeb2 2cf0ee33 262144 a70480
=Lock_leave#f4a7c13e a6041823 262144 5e1280585b7f2a3280
=Lock_leave_stripe#18baeeb2 2cf0ee33 33554432 a70480
=Lock_leave_stripe#4c5533c7 ddf80694 67108864 38158000016d3e807f00010110dd7f00000177b47f00007e
=Lock_peek_trace#18baeeb2 2cf0ee33 8192 a70480
=Lock_peek_trace#55f948e8 8413a643 8192 579e80
=Lock_release#18baeeb2 2cf0ee33 32768 a70480
=Lock_release#a3730048 8413a643 32768 579e80
=Lock_remove_trace#18baeeb2 2cf0ee33 8192 a70480
=Lock_remove_trace#a5d9fd8b 8413a643 8192 579e80
=Lock_ring#18baeeb2 2cf0ee33 131072 a70480
=Lock_ring#3ff9ea3f 4f99c18e 131072 2a3280
=Lock_upgrade#18baeeb2 2cf0ee33 32768 a70480
=Lock_upgrade#4dcbb604 4cd0cc5e 32768 a64a80585b7800018030fd80
=Relay_cancel_cleanup#f3b3809b 4f99c18e 131072 2a3280
=Stay_cleanup#7a6be601 f8ea1c00 67108864 04ab80
=Stay_step#fac0036e 4f99c18e 67108864 2a3280
=Turn_cancel_cleanup#d11c97f7 4f99c18e 32768 2a3280
=Turn_cleanup#82ef6ce9 f8ea1c00 32768 04ab80
=Turn_downgrade#fb7bc00e 695fe3de 32768 300980825101000101000101585b0130fd80
=Turn_step#88d5f2cf 4f99c18e 32768 2a3280
=UpgradablePass_upgrade#b10ef03e 9c8ea746 32768 3e808055f5800000802a32012a3201
=WritePass_downgrade#b9fdf728 4f99c18e 32768 2a3280
=closing_stripes_if_needed#802c02a0 0c949f83 65536 001180000080702777825101000101000101585b01451b77000077
=closing_stripes_if_needed#8132f57e 184db83c 8192 abc380000076702780825101000101000101585b01fd0980000080
=closing_stripes_if_needed#cdaf954a 0c949f83 32768 001180000080702779825101000101000101585b01451b79000079
=deliver#c03ff86d 44eab67e 131072 abc38000017e43af7e000080
=gets_in#64967b02 b9ce86bf 262144 00048000007f0000013e807dbb010100007d000001
=go_round#1a0cf54c 5affcc78 131072 000180cb108575c28510dd85585b840001811b7485bb3485000280585b7e0001801b7483ec8c81000080
=leave#e444b631 4d8c2b56 33554432 3e808075c28043af72000081
=lock_of#73cfd46b ea0621ff 67108864 b2a980
=release#fd8c0939 62aef67a 32768 30fd80
=ring#3c994f8c 458acb7c 524288 10dd80585b7c000080
=run_errand#f60c8707 bed6e5ff 131072 10dd8012167ffd0901000101000101585b0143af7f2a3280
@./recorder
=Recorder_append#c1bed317 4f99c18e 32768 2a3280
=Recorder_end_run#d79fd532 2568a21f 524288 1b7480000178000080
=Recorder_new#94755127 00000000 1048576 000080
=Recorder_record#b4d47900 7ba2e10f 524288 0002802a328000007a
=Recorder_record_entry#129d7cff b7592c5d 33554432 0002803e8079585b6c93a279b78279000001000080
=Recorder_record_exit#12326db3 bfcdd00e 33554432 0002803e8079bb3479585b01000079000080
=Recorder_take_batch#f442733c 226fa55c 65536 abc380000078000080
=Run_is_at#6721b5dd 36c33232 8388608 10dd80580680000072
=Run_spell_out#972dd6a0 3dc54bda 32768 cb1080cb1080cb1080baff801b7401a0d001dbd3010001801b748e58c48e00018ebb348e000080
=spell_out#8bcb0ee5 b5ef7586 8192 0001801b74820001801b748e10dd8e00018600018deddc8eeddc80a5de801b74820001801b748e00038e00018d585b86bb348e000001bb3480000080
@./stripe
=Stripe_answer#8f6a5b95 27e058d1 1048576 abc3807d977e00028000017c585b7f000080
=Stripe_follow#82638ab6 369b9542 1048576 cb108000007710dd80585b7710dd80585b770001801b748000017f10dd807e3477cdcb7700000193a280cdcb80c7c680000001
=Stripe_give_up#9c435ed2 e37e4642 33554432 3e808042c901000080
=Stripe_hand_over#dd9c567a 82b38abb 262144 93a28075698000017e00017e000080000001
=Stripe_is_waiting#eb71fe6e c72a94cc 33554432 1b7480b78271000080
=Stripe_new#cf048eb9 4f99c18e 1048576 2a3280
=Stripe_tally#3c8d6b94 da6a0d69 1048576 10dd80000177000180000080
=Tally_add#cac82e7c 1c2bf51d 1048576 87c980b78280000001
@./turns
=Holder_ticket#6cdca960 4677264c 131072 00058000000110dd8000017d10dd7f00010100017f00017f000080000001
=Turns_add_readers#bf0a9279 fd9b5f35 8192 3e808093a2806f9480000001000001
=Turns_admit#5bcb55c0 0214ba81 1048576 10dd8000007373f280abc37f1b7478585b7710dd7fabc378585b7700017f00017f10dd7b00017700017b000080000001
=Turns_admit_readers_before#dafb4c0c aa66d617 1048576 000180abc3811b747e7e347dcdcb7d000001000080
=Turns_arrive#6ab8a02f 496d68e0 262144 897880585b7f585b7a585b7a2a3280000001
=Turns_downgrade#8b2d8280 4f99c18e 32768 2a3280
=Turns_first_writer#90276e71 2719818f 1048576 abc38000017b00017f10dd80a2197b000080
=Turns_is_free_to_read#203d570f 68dc3e73 131072 abc38010dd80253e7900008000007a
=Turns_is_held_by#5b53dd6c 28704a22 131072 abc380253e80000080
=Turns_leave_reading#b2a6d9f4 32ca2b58 262144 1b74800000010df880
=Turns_pass_on#7cc7089b 4b1fae8b 65536 10dd8000000110dd8093a27ecdcb7e000001000280585b802a3280
=Turns_release#10dddb58 4f99c18e 32768 2a3280
=Turns_upgrade#0be1c1db efb53573 32768 10dd8036cc80000001
