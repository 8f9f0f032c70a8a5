# A P wave at 4 s, from back azimuth 60, under a much larger ocean microseism.
# The sensor's azimuth is 140, and its tilt is 12. The columns are Z, H1 and H2.
rate 40
4168 -2851 880
4198 -2851 890
4219 -2852 902
4248 -2861 907
4278 -2858 919
4307 -2861 926
4337 -2866 935
4364 -2868 945
4397 -2866 953
4424 -2867 964
4458 -2869 969
4492 -2867 978
4520 -2868 988
4556 -2872 992
4586 -2865 1003
4622 -2868 1008
4658 -2866 1015
4689 -2866 1027
4725 -2863 1031
4758 -2861 1036
4791 -2857 1042
4831 -2857 1049
4863 -2855 1054
4902 -2852 1059
4937 -2846 1069
4975 -2844 1069
5012 -2844 1078
5050 -2836 1077
5087 -2833 1085
5123 -2830 1092
5159 -2825 1093
5195 -2819 1095
5232 -2815 1097
5269 -2809 1103
5302 -2807 1106
5341 -2802 1104
5377 -2794 1111
5415 -2793 1112
5452 -2784 1110
5489 -2778 1112
5521 -2775 1112
5554 -2766 1112
5591 -2761 1114
5625 -2756 1114
5663 -2750 1113
5695 -2749 1113
5726 -2737 1113
5756 -2730 1111
5794 -2725 1109
5828 -2719 1105
5857 -2712 1106
5887 -2713 1099
5921 -2705 1096
5947 -2699 1091
5977 -2693 1090
6005 -2688 1084
6033 -2685 1081
6061 -2679 1075
6088 -2674 1077
6114 -2672 1064
6137 -2667 1063
6163 -2664 1058
6188 -2656 1047
6212 -2652 1045
6229 -2651 1039
6248 -2652 1026
6269 -2651 1026
6294 -2645 1016
6312 -2642 1008
6325 -2641 1002
6345 -2639 993
6359 -2637 988
6377 -2638 977
6387 -2640 969
6396 -2636 962
6416 -2638 952
6425 -2641 941
6437 -2640 932
6442 -2639 926
6451 -2639 910
6455 -2644 900
6465 -2651 893
6467 -2652 878
6471 -2656 871
6476 -2658 861
6475 -2666 851
6479 -2669 839
6476 -2676 827
6480 -2680 818
6470 -2690 809
6471 -2691 797
6461 -2700 784
6456 -2710 773
6450 -2717 759
6443 -2727 750
6433 -2737 735
6423 -2747 728
6412 -2756 715
6400 -2766 701
6389 -2773 695
6371 -2787 681
6360 -2795 669
6342 -2813 659
6321 -2827 645
6305 -2836 634
6290 -2855 622
6264 -2865 608
6244 -2875 598
6224 -2887 582
6202 -2905 576
6174 -2921 566
6149 -2937 553
6126 -2952 539
6099 -2969 528
6071 -2987 521
6042 -2999 508
6020 -3017 496
5983 -3033 485
5954 -3051 477
5928 -3070 470
5894 -3088 455
5860 -3102 443
5826 -3122 433
5792 -3139 426
5758 -3160 418
5724 -3174 406
5689 -3194 397
5653 -3213 389
5612 -3231 381
5578 -3250 373
5538 -3271 364
5505 -3283 353
5465 -3305 353
5422 -3324 341
5388 -3348 333
5346 -3358 329
5307 -3379 317
5270 -3397 314
5226 -3416 304
5186 -3435 297
5146 -3447 293
5102 -3463 283
5064 -3483 281
5023 -3501 278
4981 -3518 272
4941 -3533 268
4898 -3550 267
4861 -3565 261
4816 -3581 254
4774 -3595 249
4734 -3609 248
4698 -3626 246
4654 -3634 243
4616 -3652 238
4572 -3664 239
4533 -3676 242
4494 -3688 237
4453 -3700 234
4417 -3712 234
4381 -3723 233
4340 -3728 234
4412 -3774 298
4407 -3791 318
4322 -3787 288
4192 -3763 231
4079 -3746 192
4020 -3743 180
4025 -3761 197
4053 -3784 243
4074 -3806 278
4062 -3822 291
4005 -3815 280
3927 -3804 254
3860 -3792 236
3811 -3786 236
3802 -3793 246
3810 -3804 274
3810 -3809 293
3792 -3813 304
3755 -3808 304
3707 -3794 295
3664 -3782 294
3634 -3780 294
3622 -3780 303
3620 -3776 327
3612 -3775 341
3597 -3768 353
3576 -3759 354
3549 -3747 357
3521 -3733 360
