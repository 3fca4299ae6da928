@./bells
=Bells_add#2d33ffea 2d86df65 4096 10dd8010dd7d00017c585b7f10dd8000017d00017f2a3280
=Bells_admit#a0e4ce97 09455ba7 16384 abc38010dd7b3e8077585b6b00007b00007f
=Bells_has#9c3226d3 2f671a1d 32768 1a7080
=Bells_take_due#9e95649b 00000000 32768 000080
@./board
=Board_admit#655a04ba 15e7ae02 16384 1b748093a27bf0807600017b10dd7b253e7b0002807e3479dbc979000001000080
=Board_begin_closing#1d1e7192 15b301cf 1024 10dd80585b8093a280b78280000001
=Board_count#99b20459 9370c496 4096 10dd8000000110dd80cdcb80000280fcdf8000007a
=Board_end_closing#3aa62c78 78e9e6fb 1024 70f680b78280000001
=Board_is_counted#9b483548 41ca43e8 16384 10dd803a607f00007d
=Board_leave#d2a12458 a6cece4b 4096 93a280b78280000001
=Board_open#5cf900e8 c2f14f48 16384 10dd8010dd7f3e807b7e3478ffa178000001fcdf80
=Board_post#3aa92e59 5e53ef8f 8192 30f78000017e000080
=Board_take_finished_stand_ins#efc82ebc bf9201f2 8192 3e808010dd7f00007d00007f
=Board_update#70ce24ee da69562a 8192 00028000027f253e7d00017f10dd808e527f00027d00007d00027fcb107f00016900027f3e807d00017c43af7d00017f00017f2a327f
@./desk
=Desk_announce#c628bea3 62aef67a 32768 30fd80
=Desk_arrive#aac82f1f af64abe4 2048 10dd803e807e0000799a28804e747e2a3280
=Desk_arrive_to_read#485aa606 2ec5f0e0 16384 56cc8000017c00017f000080
=Desk_begin_closing#53faf137 4f99c18e 1024 2a3280
=Desk_count#036bf039 7facf685 4096 3e8080585b801b7481f0807d00018010dd81585b7d30fd8000007a
=Desk_dismiss_stand_ins#33b3e496 5d6a56eb 8192 585b801b748121e47d000080
=Desk_downgrade#63a0404a cad7507a 1024 a11280
=Desk_end_closing#7296805e 4d51b767 1024 825180585b01000080
=Desk_errand#925873bb 3252b574 8192 3e808000017f00017d2a3280
=Desk_is_waiting#8369416b 4f99c18e 32768 2a3280
=Desk_leave#86718767 0181ce35 32768 3e80803e807f585b0100027f43af7f00017f10dd7cbb017900027c000178585b7b43af7c2a3280
=Desk_needs_closing#4e4305db 1572e3ba 4096 0002808e527f9daa7d00007f
=Desk_release#0e51afd3 92015ef0 1024 3e8080585b013e8080ba8a802a3280
=Desk_standing#f5cbad3a c1a86172 16384 1b7480585b805c250100028000007f00027b3e80010000012a327b
=Desk_take_trace#235a7a0b 9053e837 1024 3e80802a327e00007e
=Desk_tell_admitted#7805702f 226b16d6 32768 0001801b748181307e000080
=Desk_upgrade#6042de79 0eae4912 2048 3e808000007b57877f
@./events
=Visit_at_desk#975a60f6 00000000 65536 000080
=Visit_is_at_desk#9baddd18 8af4d7c1 2097152 fcdf80
@./fairness
=Checker_add#a6163695 d08b8cfe 512 0001801b748b10dd8b74798a00028b585b8a10dd8babc387000187000001c75e8b000080
=Checker_add_event#0647137c c7deb1d8 8192 10dd80abc37f00017fabc380775880b78280000001000001000001
=Checker_add_quiet_reads#284875e5 571598b7 16384 3a828084a17dcdcb7d00000110dd7f10dd7d585b7500027d3e807d00017dcb107d10dd7d10dd7c10dd7c3e807c585b7c00017700027d3e807c93a27ccdcb7c00000100017d00017f93a280b78280000001
=Checker_admit#3915f323 13817358 4096 abc38000000182518010dd8000017c7e3480b78280000001
=Checker_apply#e3bd3081 91a7797e 8192 abc38030a47d10dd80abc37dabc37d585b7d10dd7f00027610dd763e8076000276585b7610dd7fabc37dabc37d00017d00000110dd7cabc3017e3401cdcb0100000110dd7c00027610dd763e8076585b7610dd7c00027cabc37c3e807b585b7600017c00017c00017c00017f00017f000080000001
=Checker_ask#04cbbcb3 4dcdccdf 4096 abc38010dd80585b7f10dd8010dd8010dd7f585b7b3e8080585b7b000080
=Checker_check_nobody_is_due#d2007025 274f5eba 4096 10dd80abc37f00017a00017e00017f00017d1b748093a27df0807800017c10dd7d00017d00017f1b748093a27df0807b00017c10dd7d00017d00017e0001801b748410dd83abc37f000001bb3483000080
=Checker_finish#7b568e98 226fa55c 512 abc380000080000001
=Checker_has_waited_enough#5d7be328 921b765f 4096 1b748093a27cf0807700017b10dd7c7d977c1b748074797e000080
=Checker_let_go#877065e1 b6208b69 512 00028093a280cdcb80000001000080
=Checker_objection_to#d9ec6507 01a572fa 8192 d5aa803e80801b747c00007d10dd7f10dd7f3e807d00007910dd7d10dd7c10dd7610dd7c00007c1b747893a278f0807400017810dd78585b7800027800000110dd761b747d93a27df0807900017c10dd7d585b7d3e807d00027800000100007d000001
=Request_is_to_write#7f5bd163 13d6a0c2 16384 10dd8010dd80253e80000080
=count_whole_reads#9475aeb8 ab073667 16384 988c80b56e891b7489bb7e8910dd8910dd893e8089585b8900017e00028910dd89585b89000289cb1089abc37f10dd8900017d1b747f10dd7d1b7477103001bb347d3f7e89000080
=drop_ended#6d3cb289 c73f40a9 32768 0001801b748093a27ef0807b00017d10dd7eabc37e585b7d00027e585b7a000080
@./line
=Line_first#c1d9b328 969fce0d 131072 1b748093a27cf0807700017b10dd7c00017c00017f000080
=Line_join#748b859e 4f99c18e 16384 2a3280
=Line_remove_first#aef809af 4f99c18e 16384 2a3280
@./phasegate
=Closing_cancel_cleanup#dd2d4c78 4f99c18e 1024 2a3280
=Gate_enter_by_desk#94c40522 9ad7e551 16384 402b80825101000101000101585b013e808010dd8075c27c585b0100008004ab01
=Gate_enter_in_line#e533cc29 5dfdfbdf 2048 3e8080702780c54901bb340110dd01000101000101585b0110dd01000101000101585b0175c28000008030fd012a3201
=Gate_read_upgradable#8ff72bd4 226fa55c 1024 abc380000080000001
=Gate_take_trace#bc63134b 400155be 512 00028030fd80000001
=Gate_wait_on_stripe#d5345b4c c0407496 8192 121680825101000101000101585b0175c28000008075c20130fd01000001
=Gate_write#0913077e 226fa55c 1024 abc380000080000001
=Lock_Gates_arrive#02892ed5 4f99c18e 2048 2a3280
=Lock_Gates_arrive_to_read#993bc34d 4f99c18e 16384 2a3280
=Lock_Gates_begin_closing#3fe0646f 4f99c18e 1024 2a3280
=Lock_Gates_count#f6a1f236 4f99c18e 2048 2a3280
=Lock_Gates_downgrade#7ce5f27d 4f99c18e 1024 2a3280
=Lock_Gates_enter_stripe#aa3d8d67 4f99c18e 2097152 2a3280
=Lock_Gates_follow#d506256e 4f99c18e 32768 2a3280
=Lock_Gates_hand_over#ddf010c1 4f99c18e 8192 2a3280
=Lock_Gates_is_waiting#ac13e755 4f99c18e 8192 2a3280
=Lock_Gates_is_waiting_on_stripe#f3d0a9f5 4f99c18e 16384 2a3280
=Lock_Gates_leave#e3db7b2c 4f99c18e 32768 2a3280
=Lock_Gates_leave_stripe#79840f9c 4f99c18e 2097152 2a3280
=Lock_Gates_release#e3dd9677 4f99c18e 1024 2a3280
=Lock_Gates_ring#05bbf81f 4f99c18e 4096 2a3280
=Lock_Gates_take_trace#545f292a 4f99c18e 1024 2a3280
=Lock_Gates_upgrade#2106679e 4f99c18e 2048 2a3280
=Lock_arrive#18baeeb2 2cf0ee33 2048 a70480
=Lock_arrive#d916b034 dc55a6bb 2048 a64a80585b790001802a3280
=Lock_arrive_to_read#18baeeb2 2cf0ee33 16384 a70480
=Lock_arrive_to_read#76e03281 8413a643 16384 579e80
=Lock_begin_closing#18baeeb2 2cf0ee33 1024 a70480
=Lock_begin_closing#b8174433 8413a643 1024 579e80
=Lock_count#18baeeb2 2cf0ee33 2048 a70480
=Lock_count#5482d53d 8413a643 2048 579e80
=Lock_downgrade#18baeeb2 2cf0ee33 1024 a70480
=Lock_downgrade#e69a40c5 8413a643 1024 579e80
=Lock_enter_stripe#18baeeb2 2cf0ee33 1048576 a70480
=Lock_enter_stripe#b0bf11cb aa6638a6 2097152 d15a801b747ff3917f93a27f42e27f00000110dd730002701b7470a3b80110dd7000017093a2700ebb7000000100010100017200007f00005d
=Lock_follow#18baeeb2 2cf0ee33 32768 a70480
=Lock_follow#f3975a0d 6a2a5315 32768 7ef080d46d6a8251807d977e00028000017b585b7f000080
=Lock_hand_over#18baeeb2 2cf0ee33 8192 a70480
=Lock_hand_over#4377f3be efeb6e43 8192 a1a580
=Lock_index_of#02efb23b 65965512 4194304 3e8080000080000001
=Lock_is_waiting#18baeeb2 2cf0ee33 8192 a70480
=Lock_is_waiting#62aa183b 8413a643 8192 579e80
=Lock_is_waiting_on_stripe#0578f3e3 8413a643 16384 579e80
=Lock_is_waiting_on_stripe#18baeeb2 2cf0ee33 16384 a70480
=Lock_leave#18baeeb2 2cf0ee33 16384 a70480
=Lock_leave#f4a7c13e 8413a643 32768 579e80
=Lock_leave_stripe#18baeeb2 2cf0ee33 1048576 a70480
=Lock_leave_stripe#4c5533c7 ddf80694 2097152 38158000016f3e807f00010110dd7f00000177b47f00007f
=Lock_release#18baeeb2 2cf0ee33 1024 a70480
=Lock_release#a3730048 8413a643 1024 579e80
=Lock_ring#18baeeb2 2cf0ee33 4096 a70480
=Lock_ring#3ff9ea3f 4f99c18e 4096 2a3280
=Lock_take_trace#18baeeb2 2cf0ee33 1024 a70480
=Lock_take_trace#ab47bc4c dc55a6bb 1024 a64a80585b7e00017e2a3280
=Lock_upgrade#18baeeb2 2cf0ee33 2048 a70480
=Lock_upgrade#4dcbb604 dc55a6bb 2048 a64a80585b7b00017f2a3280
=Relay_cancel_cleanup#f3b3809b 4f99c18e 4096 2a3280
=Stay_cleanup#7a6be601 f8ea1c00 2097152 04ab80
=Stay_step#fac0036e 4f99c18e 2097152 2a3280
=Turn_cancel_cleanup#d11c97f7 4f99c18e 1024 2a3280
=Turn_cleanup#82ef6ce9 f8ea1c00 1024 04ab80
=Turn_downgrade#fb7bc00e 695fe3de 1024 300980825101000101000101585b0130fd80
=Turn_step#88d5f2cf 4f99c18e 1024 2a3280
=UpgradablePass_upgrade#b10ef03e 9c8ea746 1024 3e808055f5800000802a32012a3201
=WritePass_downgrade#b9fdf728 4f99c18e 1024 2a3280
=closing_stripes_if_needed#802c02a0 0c949f83 2048 00118000008070277a825101000101000101585b01451b7a00007a
=closing_stripes_if_needed#91ac0cd5 c339ed08 512 abc380000076000180702780825101000101000101585b01fd0980000080000101
=closing_stripes_if_needed#cdaf954a 0c949f83 1024 00118000007f70277c825101000101000101585b01451b7c00007c
=deliver#c03ff86d 44eab67e 4096 abc38000017d43af7e000080
=gets_in#64967b02 b9ce86bf 16384 00048000007f0000013e807bbb010100007b000001
=go_round#1a0cf54c 5affcc78 4096 000180cb108575c28510dd85585b850001811b7485bb3485000280585b7d0001801b7483ec8c81000080
=leave#e444b631 4d8c2b56 2097152 3e808075c28043af74000081
=lock_of#73cfd46b ea0621ff 2097152 b2a980
=release#fd8c0939 62aef67a 1024 30fd80
=ring#3c994f8c 458acb7c 32768 10dd80585b7b000080
=run_errand#f60c8707 bed6e5ff 8192 10dd8012167ffd0901000101000101585b0143af7f2a3280
@./recorder
=Recorder_append#c1bed317 4f99c18e 4096 2a3280
=Recorder_end_run#d79fd532 2568a21f 65536 1b7480000101000080
=Recorder_entries_so_far#afcf9b1e b2554f58 32768 1b74802a327a000080
=Recorder_new#94755127 00000000 32768 000080
=Recorder_record#b4d47900 7ba2e10f 65536 0002802a327f00007c
=Recorder_record_entry#129d7cff b7592c5d 2097152 0002803e807c585b6f93a27cb7827b00000100007f
=Recorder_record_exit#12326db3 bfcdd00e 1048576 0002803e807cbb347c585b0100007c00007f
=Run_is_at#6721b5dd 36c33232 524288 10dd80580680000072
=Run_spell_out#972dd6a0 3dc54bda 4096 cb1080cb1080cb1080baff801b7401a0d001dbd3010001801b748e58c48e00018ebb348e000080
=spell_out#8bcb0ee5 255706cd 512 0001801b748d10dd8d00018500018deddc8da5de801b748d00038d00018d585b85bb348d000001000080
@./stripe
=Stripe_follow#82638ab6 9bd52583 32768 cb108000007710dd80585b7a1b748000017f10dd807e347acdcb7a00000193a27fcdcb7fc7c680000001
=Stripe_give_up#9c435ed2 e37e4642 2097152 3e808042c901000080
=Stripe_hand_over#dd9c567a 82b38abb 16384 93a28075698000017d00017f000080000001
=Stripe_is_waiting#eb71fe6e c72a94cc 2097152 1b7480b78271000080
=Stripe_new#cf048eb9 4f99c18e 32768 2a3280
=Stripe_tally#3c8d6b94 4f99c18e 32768 2a3280
=Tally_add#cac82e7c 1c2bf51d 32768 87c980b78280000001
@./turns
=Holder_ticket#6cdca960 4677264c 1024 00058000000110dd8000010110dd80000101000180000180000080000001
=Turns_add_readers#bf0a9279 fd9b5f35 1024 3e808093a2806f9480000001000001
=Turns_admit#5bcb55c0 0214ba81 65536 10dd8000007473f280abc37f1b7477585b7610dd7fabc377585b7600017f00017f10dd79000176000179000080000001
=Turns_admit_readers_before#dafb4c0c aa66d617 65536 000180abc3811b747e7e347dcdcb7d000001000080
=Turns_arrive#6ab8a02f 496d68e0 16384 897880585b80585b78585b782a3280000001
=Turns_downgrade#8b2d8280 4f99c18e 1024 2a3280
=Turns_first_writer#90276e71 2719818f 65536 abc38000017a00018010dd80a21979000080
=Turns_is_free_to_read#203d570f 68dc3e73 4096 abc38010dd80253e7b00008000007a
=Turns_is_held_by#5b53dd6c 28704a22 1024 abc380253e80000080
=Turns_leave_reading#b2a6d9f4 a1a8b6ed 16384 10dd800000010df880
=Turns_pass_on#7cc7089b 4b1fae8b 2048 10dd8000000110dd8093a27ecdcb7e000001000280585b802a3280
=Turns_release#10dddb58 4f99c18e 1024 2a3280
=Turns_upgrade#0be1c1db efb53573 1024 10dd8036cc80000001
