// The owner's records, each of which needs a filter.

// A P wave at 4 s, under a much larger microseism.
pub const microseism: Str = embed "../examples/microseism.txt"

// A P wave at 1.6 s, under a hum and a large offset. Commas stand for line breaks.
pub const hum = """
  rate 50
  -19839 15152 40066, -20202 15036 39828, -19943 14804 40120, -19852 15168 40040
  -20205 15014 39835, -19925 14821 40137, -19877 15186 40022, -20212 14982 39842
  -19895 14831 40149, -19896 15198 39998, -20211 14960 39853, -19876 14849 40160
  -19925 15200 39976, -20208 14930 39865, -19855 14866 40169, -19944 15205 39958
  -20197 14906 39878, -19836 14887 40170, -19971 15210 39936, -20194 14889 39902
  -19818 14915 40175, -20005 15205 39915, -20180 14865 39916, -19807 14937 40177
  -20031 15200 39891, -20161 14846 39938, -19799 14966 40172, -20056 15194 39877
  -20141 14826 39960, -19791 14990 40167, -20079 15182 39858, -20126 14816 39981
  -19786 15017 40161, -20099 15170 39853, -20099 14805 39999, -19789 15041 40147
  -20124 15155 39838, -20073 14796 40025, -19794 15067 40136, -20143 15135 39830
  -20054 14793 40047, -19801 15094 40117, -20164 15113 39828, -20023 14791 40064
  -19808 15119 40105, -20180 15089 39826, -19998 14796 40086, -19821 15136 40080
  -20192 15065 39826, -19978 14795 40105, -19838 15149 40065, -20203 15036 39825
  -19945 14805 40125, -19856 15173 40040, -20208 15010 39832, -19924 14819 40135
  -19878 15187 40018, -20213 14986 39842, -19900 14833 40151, -19896 15195 39998
  -20213 14958 39853, -19876 14847 40160, -19922 15206 39976, -20207 14932 39862
  -19854 14869 40173, -19949 15207 39956, -20198 14909 39882, -19836 14889 40172
  -19974 15214 39931, -20193 14888 39897, -19821 14911 40173, -20000 15208 39911
  -20174 14862 39914, -19809 14938 40176, -20024 15204 39896, -20163 14846 39932
  -19800 14965 40174, -20051 15195 39880, -20140 14827 39956, -19792 14991 40169
  -20080 15182 39866, -20147 14859 39974, -19824 15098 40149, -20148 15271 39836
  -20148 14906 39988, -19828 15133 40136, -20158 15221 39833, -20097 14836 40016
  -19799 15077 40132, -20137 15115 39833, -20034 14751 40049, -19772 15035 40125
  -20136 15048 39833, -20001 14731 40070, -19787 15066 40109, -20166 15056 39827
  -19994 14782 40083, -19825 15140 40083, -20200 15082 39820, -19983 14826 40105
  -19854 15189 40057, -20214 15069 39823, -19962 14836 40117, -19865 15191 40043
  -20213 15020 39831, -19917 14818 40135, -19871 15171 40027, -20205 14970 39842
  -19887 14814 40149, -19892 15179 40000, -20203 14943 39858, -19868 14834 40161
  -19920 15195 39978, -20206 14930 39866, -19860 14871 40167
  """
