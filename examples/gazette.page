# The Harbour Gazette, an invented front page. The white space in its first two columns lines up,
# so the best cut there runs across both, and the shipwreck leaps into the soap advertisement.
word 138 30 300 102 THE
word 332 30 709 102 HARBOUR
word 741 30 1142 102 GAZETTE.
line 40 135 1240 136
word 43 171 151 199 WRECK
word 164 170 206 198 OF
word 218 170 281 198 THE
word 294 171 417 199 ALBION.
word 40 206 77 226 The
word 92 206 158 226 barque
word 172 207 240 227 Albion,
word 254 206 300 226 from
word 315 207 420 227 Valparaiso
word 40 232 81 252 with
word 95 232 165 252 nitrate,
word 178 232 240 252 struck
word 254 232 298 252 upon
word 311 232 340 252 the
word 354 232 420 252 Gannet
word 40 258 99 278 Rocks
word 106 258 124 278 at
word 132 259 172 279 four
word 179 258 201 278 on
word 209 258 290 278 Tuesday
word 297 259 376 279 morning
word 384 258 402 278 in
word 409 258 420 278 a
word 40 285 95 305 heavy
word 107 285 147 305 gale
word 159 285 205 305 from
word 216 284 245 304 the
word 257 285 371 305 south-west.
word 383 285 420 305 Her
word 40 310 97 330 masts
word 111 310 157 330 went
word 171 310 193 330 by
word 206 310 235 330 the
word 249 311 304 331 board
word 318 310 377 330 within
word 391 310 420 330 the
word 40 336 91 356 hour.
word 106 336 143 356 The
word 158 337 228 357 lifeboat
word 243 336 282 356 was
word 297 337 381 357 launched
word 396 336 414 356 at
word 40 363 135 383 daybreak,
word 150 363 183 383 and
word 198 362 244 382 after
word 259 362 310 382 three
word 325 363 406 383 attempts
word 40 389 90 409 came
word 98 389 153 409 under
word 161 388 194 408 her
word 202 388 237 408 lee,
word 246 388 307 408 where
word 315 389 344 409 the
word 352 389 420 409 captain
word 40 414 73 434 and
word 84 415 146 435 eleven
word 157 414 212 434 hands
word 222 415 272 435 were
word 283 414 334 434 found
word 345 414 420 434 clinging
word 40 441 58 461 to
word 65 441 94 461 the
word 502 170 664 198 MARLOW'S
word 677 170 770 198 SOAP.
word 446 206 551 226 Unequalled
word 562 207 591 227 for
word 602 206 631 226 the
word 643 206 698 226 toilet,
word 709 206 738 226 the
word 749 206 826 226 nursery
word 446 232 479 252 and
word 494 233 523 253 the
word 538 232 584 252 bath.
word 598 232 611 252 It
word 626 233 694 253 softens
word 709 232 738 252 the
word 753 233 826 253 hardest
word 446 258 509 278 water,
word 517 258 550 278 and
word 559 259 621 279 leaves
word 629 258 658 278 the
word 666 258 706 278 skin
word 714 259 736 279 as
word 745 258 796 278 fresh
word 804 258 826 278 as
word 446 285 457 305 a
word 472 284 511 304 May
word 526 284 611 304 morning.
word 626 284 674 304 Used
word 689 284 707 304 in
word 722 284 751 304 the
word 766 284 806 304 best
word 446 310 512 330 houses
word 527 311 556 331 for
word 571 310 617 330 forty
word 632 311 694 331 years,
word 709 311 742 331 and
word 446 336 579 356 recommended
word 592 336 614 356 by
word 627 337 656 357 the
word 669 336 743 356 medical
word 756 337 826 357 faculty.
word 446 362 522 382 Beware
word 537 363 555 383 of
word 570 362 671 382 imitations,
word 686 362 719 382 and
word 734 362 767 382 see
word 782 362 817 382 that
word 446 388 490 408 each
word 500 389 553 409 tablet
word 563 389 618 409 bears
word 628 388 657 408 the
word 667 388 740 408 anchor.
word 750 389 794 409 Sold
word 804 389 826 409 by
word 446 414 470 434 all
word 477 415 562 435 chemists
word 569 415 602 435 and
word 609 415 686 435 grocers
word 693 414 711 434 at
word 718 414 819 434 fourpence.
word 40 507 97 527 stump
word 108 506 126 526 of
word 138 507 167 527 the
word 178 506 252 526 mizzen,
word 264 506 314 526 much
word 325 506 420 526 exhausted
word 40 532 62 552 by
word 74 532 103 552 the
word 116 533 162 553 cold.
word 174 532 202 552 All
word 215 532 265 552 were
word 278 532 351 552 brought
word 363 532 420 552 safely
word 40 558 113 578 ashore,
word 128 558 161 578 and
word 176 559 226 579 were
word 241 558 303 578 lodged
word 318 558 336 578 at
word 351 558 380 578 the
word 40 584 119 604 Sailors'
word 132 584 193 604 Home.
word 207 584 244 604 The
word 257 584 314 604 ship's
word 328 584 368 604 boy,
word 381 585 420 605 who
word 40 610 73 630 had
word 88 610 132 630 been
word 147 610 198 630 given
word 213 611 235 631 up
word 250 610 279 630 for
word 294 611 336 631 lost,
word 351 610 390 630 was
word 40 636 146 656 discovered
word 154 637 172 657 at
word 179 636 223 656 noon
word 231 636 249 656 in
word 256 636 267 656 a
word 275 636 319 656 cave
word 326 636 383 656 below
word 391 636 420 656 the
word 40 662 88 682 light,
word 103 663 144 683 with
word 159 662 188 682 the
word 203 662 289 682 captain's
word 304 662 344 682 dog.
word 359 663 396 683 The
word 40 688 102 708 vessel
word 115 688 148 708 has
word 160 688 211 708 since
word 224 688 290 708 broken
word 303 688 321 708 in
word 333 688 374 708 two,
word 387 689 420 709 and
word 40 714 108 734 nothing
word 117 715 135 735 of
word 144 715 177 735 her
word 186 714 241 734 cargo
word 250 714 283 734 can
word 292 715 314 735 be
word 323 715 385 735 saved.
word 394 715 420 735 An
word 40 741 108 761 inquiry
word 117 741 154 761 will
word 163 741 207 761 open
word 216 740 234 760 at
word 242 740 271 760 the
word 280 741 352 761 Custom
word 361 741 420 761 House
word 40 766 62 786 on
word 69 766 148 786 Monday.
word 481 506 544 534 THE
word 556 506 640 534 CORN
word 653 506 791 534 MARKET.
word 446 542 505 562 There
word 520 543 559 563 was
word 574 542 585 562 a
word 600 542 635 562 thin
word 650 542 751 562 attendance
word 766 542 788 562 on
word 446 568 540 588 Saturday,
word 549 568 582 588 and
word 592 568 636 588 little
word 645 568 684 588 was
word 694 568 745 588 done.
word 754 569 826 589 English
word 446 594 503 614 wheat
word 517 594 556 614 was
word 571 594 582 614 a
word 596 595 666 615 shilling
word 680 594 746 614 dearer
word 761 595 783 615 on
word 797 594 826 614 the
word 446 620 503 640 week,
word 511 621 563 641 while
word 570 620 638 640 foreign
word 646 620 681 640 met
word 688 620 699 640 a
word 707 621 753 641 slow
word 760 620 800 640 sale
word 808 620 826 640 at
word 446 647 514 667 former
word 526 646 583 666 rates.
word 594 646 660 666 Barley
word 672 647 711 667 was
word 722 646 770 666 firm.
word 782 646 826 666 Oats
word 446 672 496 692 were
word 510 672 528 692 in
word 542 672 586 692 good
word 600 672 668 692 supply,
word 682 672 715 692 and
word 729 672 773 692 gave
word 787 672 826 692 way
word 446 698 530 718 sixpence
word 544 698 555 718 a
word 569 698 648 718 quarter.
word 662 699 721 719 Beans
word 735 698 768 718 and
word 782 699 826 719 peas
word 446 724 496 744 were
word 510 724 580 744 without
word 594 725 667 745 change,
word 680 724 713 744 and
word 727 725 773 745 flour
word 787 724 826 744 was
word 446 750 488 770 dull.
line 843 165 843 520
line 844 528 844 792
word 928 171 1015 199 TOWN
word 1028 170 1172 198 COUNCIL.
word 860 206 897 226 The
word 912 207 984 227 Council
word 998 207 1033 227 met
word 1048 206 1070 226 on
word 1084 207 1196 227 Wednesday,
word 1211 206 1240 226 the
word 860 233 921 253 Mayor
word 935 232 1032 252 presiding.
word 1045 233 1058 253 It
word 1072 232 1111 252 was
word 1124 233 1208 253 resolved
word 1222 232 1240 252 to
word 860 258 902 278 light
word 915 258 944 278 the
word 956 258 1000 278 quay
word 1013 259 1054 279 with
word 1067 259 1107 279 gas,
word 1120 259 1153 279 and
word 1165 258 1183 278 to
word 1196 259 1240 279 seek
word 860 284 933 304 tenders
word 948 285 977 305 for
word 992 284 1003 304 a
word 1018 284 1057 304 new
word 1072 284 1122 304 pump
word 1137 285 1155 305 in
word 1170 284 1218 304 Fore
word 860 310 928 330 Street.
word 936 311 973 331 The
word 981 310 1060 330 question
word 1068 310 1086 330 of
word 1094 311 1123 331 the
word 1131 310 1193 330 drains
word 1201 310 1240 330 was
word 860 336 911 356 again
word 918 336 1019 356 adjourned.
line 920 374 1180 374
word 949 394 1021 422 HIGH
word 1034 394 1151 422 WATER.
word 860 431 897 451 The
word 909 431 944 451 tide
word 955 430 992 450 will
word 1004 430 1059 450 serve
word 1070 431 1092 451 on
word 1104 430 1170 450 Friday
word 1181 430 1199 450 at
word 1211 430 1240 450 ten
word 860 456 934 476 minutes
word 942 456 982 476 past
word 989 456 1018 476 six
word 1026 456 1044 476 in
word 1052 456 1081 476 the
word 1089 456 1174 476 morning,
word 1181 456 1214 476 and
word 1222 456 1240 476 at
word 860 483 895 503 half
word 907 483 947 503 past
word 959 482 988 502 six
word 1000 482 1018 502 in
word 1029 483 1058 503 the
word 1070 482 1149 502 evening.
word 1161 483 1240 503 Masters
word 860 508 893 528 are
word 908 509 980 529 warned
word 995 508 1030 528 that
word 1045 508 1074 528 the
word 1089 509 1122 529 bar
word 1137 508 1181 528 buoy
word 1196 508 1229 528 has
word 860 534 930 554 shifted.
line 920 572 1180 572
word 1004 592 1097 620 LOST.
word 860 629 886 649 On
word 896 628 925 648 the
word 935 628 1012 648 Parade,
word 1022 629 1033 649 a
word 1044 628 1101 648 silver
word 1111 628 1168 648 watch
word 1178 628 1219 648 with
word 1229 629 1240 649 a
word 860 654 926 674 broken
word 941 655 998 675 chain.
word 1013 654 1050 674 The
word 1065 654 1122 674 finder
word 1137 654 1174 674 will
word 1189 654 1211 674 be
word 860 680 954 700 rewarded
word 961 681 983 701 on
word 990 680 1069 700 bringing
word 1076 681 1089 701 it
word 1096 680 1114 700 to
word 1121 681 1156 701 this
word 1163 681 1222 701 office.
