1 | Pip | 6 telescopes, 5 nights, 38° | notch | 681ae966ae6f5f89
2 | Bramble | 5 telescopes, 4 nights, 44° | waist | d3356f53bb27e732
3 | Tuppence | 5 telescopes, 4 nights, 48° | companion | 4cfb7ffca12d1bcc
4 | Wick | 4 telescopes, 4 nights, 45° | notch and companion | 99e1e4a2af18455d
5 | Marrow | 4 telescopes, 4 nights, 49° | waist | 44eac072d2af6929
6 | Quince | 4 telescopes, 4 nights, 46° | plain | c4838d8d14599a93
7 | Dimity | 4 telescopes, 4 nights, 43° | notch and companion | f19cd473095ab020
8 | Cobble | 3 telescopes, 4 nights, 47° | notch | fcb08a4b3438583f
9 | Sorrel | 3 telescopes, 4 nights, 44° | waist and companion | f953c0145081d79a
10 | Thimble | 3 telescopes, 4 nights, 48° | waist | f4f3b8c7744fc0ab
11 | Juniper | 3 telescopes, 4 nights, 45° | plain | fa1912c4d5dd4009
12 | Nubbin | 3 telescopes, 4 nights, 49° | waist | b942d763232b28c3
13 | Ember | 3 telescopes, 4 nights, 46° | waist | 4a464e5da9ef1913
14 | Tansy | 3 telescopes, 4 nights, 43° | notch | 5864068425075963
15 | Grommet | 3 telescopes, 4 nights, 47° | notch and companion | 1c06cd7f4a54fb4e
16 | Medlar | 3 telescopes, 4 nights, 44° | waist | 542387900a9566f5
17 | Fathom | 3 telescopes, 4 nights, 48° | notch and companion | b58d9d39b682f8b6
18 | Burdock | 3 telescopes, 4 nights, 45° | notch and companion | 3ff4f6f4982ce9b2
19 | Clinker | 3 telescopes, 4 nights, 49° | notch | 35c346ceb03cb030
20 | Yarrow | 3 telescopes, 4 nights, 46° | notch | f80ef13f55755a99
21 | Pip 2 | 3 telescopes, 4 nights, 43° | waist | fb8aafc02ebc059a
22 | Bramble 2 | 3 telescopes, 4 nights, 47° | waist and companion | 979a55f138b646b5
23 | Tuppence 2 | 3 telescopes, 4 nights, 44° | notch | aa4b0424ea56da8f
24 | Wick 2 | 3 telescopes, 4 nights, 48° | plain | 1865960ebc7cd313
25 | Marrow 2 | 3 telescopes, 4 nights, 45° | waist | 153ad63a994f2823
26 | Quince 2 | 3 telescopes, 4 nights, 49° | notch | ab75c729705031bb
27 | Dimity 2 | 3 telescopes, 4 nights, 46° | waist | 5ce533c973105ffc
28 | Cobble 2 | 3 telescopes, 4 nights, 43° | plain | e387e9e425b0c932
29 | Sorrel 2 | 3 telescopes, 4 nights, 47° | waist | ef87aaad9a3dcb54
30 | Thimble 2 | 3 telescopes, 4 nights, 44° | notch | dd65b0cb1d8d53ac
31 | Juniper 2 | 3 telescopes, 4 nights, 48° | plain | b97ef5046dcb69ee
32 | Nubbin 2 | 3 telescopes, 4 nights, 45° | waist | bd694aab96b3e23b
33 | Ember 2 | 3 telescopes, 4 nights, 49° | notch and companion | 9165475a41a8b208
34 | Tansy 2 | 3 telescopes, 4 nights, 46° | waist | 6afb49bd12df6627
35 | Grommet 2 | 3 telescopes, 4 nights, 43° | plain | 44f7320695b68a0b
36 | Medlar 2 | 3 telescopes, 4 nights, 47° | plain | 0e088104ff56b052
37 | Fathom 2 | 3 telescopes, 4 nights, 44° | waist and companion | 0688d2fa9b9e8bb2
38 | Burdock 2 | 3 telescopes, 4 nights, 48° | notch | 32f03848c1d8aff5
39 | Clinker 2 | 3 telescopes, 4 nights, 45° | waist and companion | 0801a8cbfad1c04b
40 | Yarrow 2 | 3 telescopes, 4 nights, 49° | waist | a79f955203186d0d
41 | Pip 3 | 3 telescopes, 4 nights, 46° | waist | 80397c9e522f0a1f
42 | Bramble 3 | 3 telescopes, 4 nights, 43° | notch | aa7a3226de3d9fe2
43 | Tuppence 3 | 3 telescopes, 4 nights, 47° | notch | f76961cd8877f304
44 | Wick 3 | 3 telescopes, 4 nights, 44° | waist and companion | d1891c42011c59de
45 | Marrow 3 | 3 telescopes, 4 nights, 48° | waist | 7ea2ce7043b79503
46 | Quince 3 | 3 telescopes, 4 nights, 45° | notch | 5c8befcc98804006
47 | Dimity 3 | 3 telescopes, 4 nights, 49° | notch | 64574c6f5ef9366b
48 | Cobble 3 | 3 telescopes, 4 nights, 46° | waist and companion | eefcb02c1c8b8bc6
49 | Sorrel 3 | 3 telescopes, 4 nights, 43° | notch | 41c2c5868a06e3b6
50 | Thimble 3 | 3 telescopes, 4 nights, 47° | waist | 4b2ee994af66399d
51 | Juniper 3 | 3 telescopes, 4 nights, 44° | plain | 116316d1e030d602
52 | Nubbin 3 | 3 telescopes, 4 nights, 48° | notch | d0fa1d731b48269c
53 | Ember 3 | 3 telescopes, 4 nights, 45° | notch and companion | c9cb2125bd15b3df
54 | Tansy 3 | 3 telescopes, 4 nights, 49° | notch and companion | 4ed529d3c50fcec8
55 | Grommet 3 | 3 telescopes, 4 nights, 46° | waist | 9ca8f41efb89ab2c
56 | Medlar 3 | 3 telescopes, 4 nights, 43° | notch and companion | 5b32121c4f713d3c
57 | Fathom 3 | 3 telescopes, 4 nights, 47° | waist and companion | 4314e2ac182511a5
58 | Burdock 3 | 3 telescopes, 4 nights, 44° | companion | e18aaf61899b8070
59 | Clinker 3 | 3 telescopes, 4 nights, 48° | notch | b95173a3699566ba
60 | Yarrow 3 | 3 telescopes, 4 nights, 45° | waist | c83bc1e52e60bcb4
61 | Pip 4 | 3 telescopes, 4 nights, 49° | notch | aef884e617b61443
62 | Bramble 4 | 3 telescopes, 4 nights, 46° | waist | 9667e8f4c8f06db2
63 | Tuppence 4 | 3 telescopes, 4 nights, 43° | notch | 5d1ad3d9cafd01af
64 | Wick 4 | 3 telescopes, 4 nights, 47° | notch and companion | 856f148b7fdf0d37
65 | Marrow 4 | 3 telescopes, 4 nights, 44° | notch | aaa2a51b95c8fd2b
66 | Quince 4 | 3 telescopes, 4 nights, 48° | waist and companion | d16709f3150408fb
67 | Dimity 4 | 3 telescopes, 4 nights, 45° | companion | e769abe36c91617d
68 | Cobble 4 | 3 telescopes, 4 nights, 49° | notch and companion | 2948fc1b535d5b7e
69 | Sorrel 4 | 3 telescopes, 4 nights, 46° | waist and companion | f42220d8aca3e7ad
70 | Thimble 4 | 3 telescopes, 4 nights, 43° | waist | b9bb5dae5357efda
71 | Juniper 4 | 3 telescopes, 4 nights, 47° | waist | 612fb1aaa8d5a213
72 | Nubbin 4 | 3 telescopes, 4 nights, 44° | waist | af895056af6e441b
73 | Ember 4 | 3 telescopes, 4 nights, 48° | notch and companion | fe2adab7ddf0591f
74 | Tansy 4 | 3 telescopes, 4 nights, 45° | waist | 3b51470014b9c864
75 | Grommet 4 | 3 telescopes, 4 nights, 49° | notch | 3bc9e0e56e307db9
76 | Medlar 4 | 3 telescopes, 4 nights, 46° | waist and companion | 6ad0a3b353b822c7
77 | Fathom 4 | 3 telescopes, 4 nights, 43° | waist | db7f28f36af6feca
78 | Burdock 4 | 3 telescopes, 4 nights, 47° | companion | fc2e3c3c7d24d785
79 | Clinker 4 | 3 telescopes, 4 nights, 44° | notch | 4b22cee989147e47
80 | Yarrow 4 | 3 telescopes, 4 nights, 48° | notch | 797d7a9557c7fdca
81 | Pip 5 | 3 telescopes, 4 nights, 45° | plain | a6682daa521071ea
82 | Bramble 5 | 3 telescopes, 4 nights, 49° | notch and companion | 1e4d88a01adce714
83 | Tuppence 5 | 3 telescopes, 4 nights, 46° | companion | 6475f7660f1ea1ae
84 | Wick 5 | 3 telescopes, 4 nights, 43° | companion | 958bea142c258253
85 | Marrow 5 | 3 telescopes, 4 nights, 47° | notch | 41441a5c9f723373
86 | Quince 5 | 3 telescopes, 4 nights, 44° | notch and companion | 3eb48f84b75be2c1
87 | Dimity 5 | 3 telescopes, 4 nights, 48° | notch | 1a63b6e2164aebcd
88 | Cobble 5 | 3 telescopes, 4 nights, 45° | notch and companion | a2e0ecef6e1404a7
89 | Sorrel 5 | 3 telescopes, 4 nights, 49° | waist | d65fbc7646010143
90 | Thimble 5 | 3 telescopes, 4 nights, 46° | waist and companion | a838f4050d583e4c
91 | Juniper 5 | 3 telescopes, 4 nights, 43° | notch and companion | 03b45a32d4211c45
92 | Nubbin 5 | 3 telescopes, 4 nights, 47° | companion | 497c77ae26a582f1
93 | Ember 5 | 3 telescopes, 4 nights, 44° | notch | f50fbec10dd6f64b
94 | Tansy 5 | 3 telescopes, 4 nights, 48° | notch | 2794e5b339be127f
95 | Grommet 5 | 3 telescopes, 4 nights, 45° | waist | 00f44d28225a65d3
96 | Medlar 5 | 3 telescopes, 4 nights, 49° | plain | 80a7ee3f2e4ee80b
97 | Fathom 5 | 3 telescopes, 4 nights, 46° | notch and companion | 1b6d0b60fa861fc5
98 | Burdock 5 | 3 telescopes, 4 nights, 43° | waist | ca78aa62b3a33129
99 | Clinker 5 | 3 telescopes, 4 nights, 47° | waist and companion | a1d566de2e6bcd9f
100 | Yarrow 5 | 3 telescopes, 4 nights, 44° | notch | 33422724fb82074f
101 | Pip 6 | 3 telescopes, 4 nights, 48° | notch and companion | 408d5040a40aa8f0
102 | Bramble 6 | 3 telescopes, 4 nights, 45° | notch | 0113da9b22ed6271
103 | Tuppence 6 | 3 telescopes, 4 nights, 49° | plain | 94ec73651a34b2d9
104 | Wick 6 | 3 telescopes, 4 nights, 46° | waist | f668301068b3455e
105 | Marrow 6 | 3 telescopes, 4 nights, 43° | waist | 8b06f2c38e98ec47
106 | Quince 6 | 3 telescopes, 4 nights, 47° | waist | fa41319e016de753
107 | Dimity 6 | 3 telescopes, 4 nights, 44° | waist | d2a820f3a828503f
108 | Cobble 6 | 3 telescopes, 4 nights, 48° | plain | 699d565ec01bf8e7
109 | Sorrel 6 | 3 telescopes, 4 nights, 45° | plain | bcd52c43805ee17b
110 | Thimble 6 | 3 telescopes, 4 nights, 49° | notch | 4be930f49ce550c6
111 | Juniper 6 | 3 telescopes, 4 nights, 46° | plain | 6cee320ba73afe19
112 | Nubbin 6 | 3 telescopes, 4 nights, 43° | companion | 29076559de9f7a25
113 | Ember 6 | 3 telescopes, 4 nights, 47° | companion | c68646d7e7ff5f75
114 | Tansy 6 | 3 telescopes, 4 nights, 44° | waist | c4e2e2faa102adaf
115 | Grommet 6 | 3 telescopes, 4 nights, 48° | waist | cee2b5b78bd1d440
116 | Medlar 6 | 3 telescopes, 4 nights, 45° | companion | 56ec88adf34b7c3f
117 | Fathom 6 | 3 telescopes, 4 nights, 49° | companion | 09f7b2bfdc4d192a
118 | Burdock 6 | 3 telescopes, 4 nights, 46° | notch | 924ca39ebd6f081f
119 | Clinker 6 | 3 telescopes, 4 nights, 43° | plain | 6e30e7be9b9f115d
120 | Yarrow 6 | 3 telescopes, 4 nights, 47° | waist and companion | ebb1245f8be2ee49
121 | Pip 7 | 3 telescopes, 4 nights, 44° | companion | b0a8d57305b1fa44
122 | Bramble 7 | 3 telescopes, 4 nights, 48° | notch | 0b3f6b264fa402cf
123 | Tuppence 7 | 3 telescopes, 4 nights, 45° | notch | 53d9d361611692cc
124 | Wick 7 | 3 telescopes, 4 nights, 49° | notch and companion | 57718be4e35fa302
125 | Marrow 7 | 3 telescopes, 4 nights, 46° | waist | 117e773e30f13821
126 | Quince 7 | 3 telescopes, 4 nights, 43° | waist | 6d797bbf9c0ecd99
127 | Dimity 7 | 3 telescopes, 4 nights, 47° | notch | 279808e929328247
128 | Cobble 7 | 3 telescopes, 4 nights, 44° | plain | 8e81c1d4cbaf33ad
129 | Sorrel 7 | 3 telescopes, 4 nights, 48° | waist | 29baf661b2c66be4
130 | Thimble 7 | 3 telescopes, 4 nights, 45° | waist and companion | beeaee38cbff759c
131 | Juniper 7 | 3 telescopes, 4 nights, 49° | waist | c6690b1727941b27
132 | Nubbin 7 | 3 telescopes, 4 nights, 46° | waist | 7e485bc5c7dd85a6
133 | Ember 7 | 3 telescopes, 4 nights, 43° | notch and companion | bdac2ca07fa669a8
134 | Tansy 7 | 3 telescopes, 4 nights, 47° | waist and companion | e43321f04a96caa0
135 | Grommet 7 | 3 telescopes, 4 nights, 44° | notch | 6e03e0a3af64817d
136 | Medlar 7 | 3 telescopes, 4 nights, 48° | waist | 240487283e9a4991
137 | Fathom 7 | 3 telescopes, 4 nights, 45° | waist | 52bbe082f617c9a1
138 | Burdock 7 | 3 telescopes, 4 nights, 49° | waist | bb1fc899ecd24c0d
139 | Clinker 7 | 3 telescopes, 4 nights, 46° | plain | 04bdb424511871fe
140 | Yarrow 7 | 3 telescopes, 4 nights, 43° | plain | ba7f1e2746425ba9
141 | Pip 8 | 3 telescopes, 4 nights, 47° | notch and companion | ed3e4e3db77ca5a3
142 | Bramble 8 | 3 telescopes, 4 nights, 44° | notch and companion | c64f201620607bb7
143 | Tuppence 8 | 3 telescopes, 4 nights, 48° | plain | 6730f1f5042d8a56
144 | Wick 8 | 3 telescopes, 4 nights, 45° | notch | 88b49f36b855e74f
145 | Marrow 8 | 3 telescopes, 4 nights, 49° | waist | 9269f6ddc05c139f
146 | Quince 8 | 3 telescopes, 4 nights, 46° | waist | 4f43ad4ee3cc6ab2
147 | Dimity 8 | 3 telescopes, 4 nights, 43° | notch | 8602a11a975bed48
148 | Cobble 8 | 3 telescopes, 4 nights, 47° | notch and companion | 3fc1c550db7b5eb3
149 | Sorrel 8 | 3 telescopes, 4 nights, 44° | plain | c9088495a5295546
150 | Thimble 8 | 3 telescopes, 4 nights, 48° | notch and companion | a1b1daf71abcfaa7
151 | Juniper 8 | 3 telescopes, 4 nights, 45° | waist | 122d41d988e5e73d
152 | Nubbin 8 | 3 telescopes, 4 nights, 49° | notch | ecbbc47de322d3c8
153 | Ember 8 | 3 telescopes, 4 nights, 46° | companion | a8b5d2c6ce3bda31
154 | Tansy 8 | 3 telescopes, 4 nights, 43° | waist | 8d9aa2ae7e46b608
155 | Grommet 8 | 3 telescopes, 4 nights, 47° | notch and companion | b791f9a7dd82ea95
156 | Medlar 8 | 3 telescopes, 4 nights, 44° | notch and companion | 6a5cc88a4009c9a1
157 | Fathom 8 | 3 telescopes, 4 nights, 48° | plain | 466b19cda7f35d78
158 | Burdock 8 | 3 telescopes, 4 nights, 45° | waist | b29e9a91c19ded68
159 | Clinker 8 | 3 telescopes, 4 nights, 49° | waist and companion | e25cbe1f0204f717
160 | Yarrow 8 | 3 telescopes, 4 nights, 46° | plain | b8ce84424587dfad
161 | Pip 9 | 3 telescopes, 4 nights, 43° | notch | a95a366f16e1db48
162 | Bramble 9 | 3 telescopes, 4 nights, 47° | plain | 3f9d429974fb0e42
163 | Tuppence 9 | 3 telescopes, 4 nights, 44° | waist | 7fcadb0461386395
164 | Wick 9 | 3 telescopes, 4 nights, 48° | waist and companion | bbd7d64f996486d9
165 | Marrow 9 | 3 telescopes, 4 nights, 45° | waist | 731b1a632416bc71
166 | Quince 9 | 3 telescopes, 4 nights, 49° | notch | 06e95fabb758f6e9
167 | Dimity 9 | 3 telescopes, 4 nights, 46° | notch and companion | 0cff6032d49fd649
168 | Cobble 9 | 3 telescopes, 4 nights, 43° | notch and companion | e36b797da68dfa8a
169 | Sorrel 9 | 3 telescopes, 4 nights, 47° | waist | be889aceca60dc49
170 | Thimble 9 | 3 telescopes, 4 nights, 44° | notch and companion | 9cc255211e1be7f0
171 | Juniper 9 | 3 telescopes, 4 nights, 48° | waist | 0700128c23ac8ac8
172 | Nubbin 9 | 3 telescopes, 4 nights, 45° | notch and companion | 8c17cfaba4c319da
173 | Ember 9 | 3 telescopes, 4 nights, 49° | notch and companion | b40b929109ce2fec
174 | Tansy 9 | 3 telescopes, 4 nights, 46° | waist | 93d0d4b211f054b5
175 | Grommet 9 | 3 telescopes, 4 nights, 43° | waist and companion | f373d65b14c0c8df
176 | Medlar 9 | 3 telescopes, 4 nights, 47° | waist and companion | 2fe4044723937391
177 | Fathom 9 | 3 telescopes, 4 nights, 44° | companion | 5052da15aa2d81d3
178 | Burdock 9 | 3 telescopes, 4 nights, 48° | waist | e3a4cb4188180496
179 | Clinker 9 | 3 telescopes, 4 nights, 45° | notch and companion | e81b1a1e0155fc7f
180 | Yarrow 9 | 3 telescopes, 4 nights, 49° | plain | 87bc7c0f581c30c7
181 | Pip 10 | 3 telescopes, 4 nights, 46° | notch and companion | f900efac3daa1adc
182 | Bramble 10 | 3 telescopes, 4 nights, 43° | waist | b4b207088f99e9f6
183 | Tuppence 10 | 3 telescopes, 4 nights, 47° | notch | d2e00e5210e7c434
184 | Wick 10 | 3 telescopes, 4 nights, 44° | waist | 410135e03904272d
185 | Marrow 10 | 3 telescopes, 4 nights, 48° | plain | dd36b9fb10f672a0
186 | Quince 10 | 3 telescopes, 4 nights, 45° | waist and companion | 693c7bfde3da119a
187 | Dimity 10 | 3 telescopes, 4 nights, 49° | notch and companion | 18102d2b9a4662ac
188 | Cobble 10 | 3 telescopes, 4 nights, 46° | notch | a769a17051ea0a8c
189 | Sorrel 10 | 3 telescopes, 4 nights, 43° | notch | bb9677119ede0449
190 | Thimble 10 | 3 telescopes, 4 nights, 47° | waist | cf2916cd10e059e9
191 | Juniper 10 | 3 telescopes, 4 nights, 44° | waist and companion | 4e6f5349eadde370
192 | Nubbin 10 | 3 telescopes, 4 nights, 48° | notch | c5acb7a99541020e
193 | Ember 10 | 3 telescopes, 4 nights, 45° | companion | 1b7a844ec1c3d8a4
194 | Tansy 10 | 3 telescopes, 4 nights, 49° | notch | b48a338ce79c618b
195 | Grommet 10 | 3 telescopes, 4 nights, 46° | notch | 7fa2e59c68593028
196 | Medlar 10 | 3 telescopes, 4 nights, 43° | waist and companion | c0e9bde54d05fda4
197 | Fathom 10 | 3 telescopes, 4 nights, 47° | notch and companion | 4ab69bf5f553dd5c
198 | Burdock 10 | 3 telescopes, 4 nights, 44° | waist | 6dd8070f61f3cb5e
199 | Clinker 10 | 3 telescopes, 4 nights, 48° | notch and companion | 5609c7a02d824714
200 | Yarrow 10 | 3 telescopes, 4 nights, 45° | notch | 2cdec7568a25c247
201 | Pip 11 | 3 telescopes, 5 nights, 40° | notch | 50314cbd8d58215a | 7867e21a3861c17c
202 | Bramble 11 | 3 telescopes, 5 nights, 37° | waist and companion | bc4f23f5159e9f43 | abc7efb25e2bec06
203 | Tuppence 11 | 3 telescopes, 5 nights, 34° | companion | 8c06e03ba7f4b1b3 | 1e00f69083a03dae
204 | Wick 11 | 3 telescopes, 5 nights, 38° | plain | c8c0bd7a11689706 | 7df801d5c0fd0c12
205 | Marrow 11 | 3 telescopes, 5 nights, 35° | notch and companion | ff7a98a3f8dcc242 | c57b082c5d67c956
206 | Quince 11 | 3 telescopes, 5 nights, 39° | waist and companion | 6d94c9ff0c4e1a8f | 431f34fa6e93d004
207 | Dimity 11 | 3 telescopes, 5 nights, 36° | plain | 54390988ebee0353 | fc6417540189be99
208 | Cobble 11 | 3 telescopes, 5 nights, 40° | companion | ddeb562b98c9dd58 | ba0a2ba3a037e344
209 | Sorrel 11 | 3 telescopes, 5 nights, 37° | waist and companion | 77124e407cf3171d | 3c5d27ee1b3fc1a4
210 | Thimble 11 | 3 telescopes, 5 nights, 34° | notch and companion | b99633b7c599e19e | 687b9cec0cea89e9
211 | Juniper 11 | 3 telescopes, 5 nights, 38° | waist and companion | 3ee32c333e7a4e83 | 765eadbfd21ad593
212 | Nubbin 11 | 3 telescopes, 5 nights, 35° | plain | aaf021f770d36623 | 607d52f42254ea2f
213 | Ember 11 | 3 telescopes, 5 nights, 39° | waist | bbb6e1b9966ee440 | 73c451223c818446
214 | Tansy 11 | 3 telescopes, 5 nights, 36° | notch | 01d909650ec46427 | 2310da5a7717b5ed
215 | Grommet 11 | 3 telescopes, 5 nights, 40° | waist | b9171379b8a819a0 | ed9bb5f678241082
216 | Medlar 11 | 3 telescopes, 5 nights, 37° | plain | 522dc9d549657bc6 | e02742f72777bcad
217 | Fathom 11 | 3 telescopes, 5 nights, 34° | waist | 695af74d8886575c | fb106234506572d0
218 | Burdock 11 | 3 telescopes, 5 nights, 38° | waist and companion | 4f068aa4970e3071 | 83bed9b38f8f2cf7
219 | Clinker 11 | 3 telescopes, 5 nights, 35° | waist and companion | 51cbeff4fd5a8bbb | 102449c2d96b11e3
220 | Yarrow 11 | 3 telescopes, 5 nights, 39° | plain | 505de2375572a9f9 | adef550b4f1dc664
221 | Pip 12 | 3 telescopes, 5 nights, 36° | notch and companion | c9cbf2517acb6f3e | 717f5958d443f1ea
222 | Bramble 12 | 3 telescopes, 5 nights, 40° | waist | 15f831d8fc602865 | 3646574a8dec05fa
223 | Tuppence 12 | 3 telescopes, 5 nights, 37° | notch | a7f2da5a3bc8ee1e | 6aaf5259a2ce4aae
224 | Wick 12 | 3 telescopes, 5 nights, 34° | notch | 6c9e3dcf6ea99354 | 92e82b76d928b601
225 | Marrow 12 | 3 telescopes, 5 nights, 38° | plain | 757ddb780394fb33 | f062f047565ee6f8
226 | Quince 12 | 3 telescopes, 5 nights, 35° | notch | b6f844e446c493a6 | dd781dcd2e805e77
227 | Dimity 12 | 3 telescopes, 5 nights, 39° | waist | 036865883683aaa9 | 124cd0150adf23fe
228 | Cobble 12 | 3 telescopes, 5 nights, 36° | notch | 09117a6655bd2fff | 734cd3797649a7fb
229 | Sorrel 12 | 3 telescopes, 5 nights, 40° | waist | c0e2c2ddad9d2ab3 | cf20940d28ab7d6a
230 | Thimble 12 | 3 telescopes, 5 nights, 37° | waist and companion | b8c9b895dc2c0883 | 1ab30eefcd34d033
231 | Juniper 12 | 3 telescopes, 5 nights, 34° | waist | c6c823d258f2cd5d | 9422f21db0e7a452
232 | Nubbin 12 | 3 telescopes, 5 nights, 38° | waist and companion | b8a69a21c18ec7df | 3f74eebed8c40863
233 | Ember 12 | 3 telescopes, 5 nights, 35° | notch | 1d0023e9d83ddf9f | 606ba0f5042cc6af
234 | Tansy 12 | 3 telescopes, 5 nights, 39° | notch and companion | 680dc52e0c7f11fc | 91c8deb3d420ce07
235 | Grommet 12 | 3 telescopes, 5 nights, 36° | notch and companion | f516b125e2fb55aa | 9fb16a6dd90ed37c
236 | Medlar 12 | 3 telescopes, 5 nights, 40° | notch | 197e63a1226c0293 | 3798fad2c3053d6b
237 | Fathom 12 | 3 telescopes, 5 nights, 37° | notch | 24ac1e210ebdad75 | 6c54e301674cc51b
238 | Burdock 12 | 3 telescopes, 5 nights, 34° | waist and companion | 540e538b7fe652ed | f2ce30b94034aaa8
239 | Clinker 12 | 3 telescopes, 5 nights, 38° | waist and companion | 116145f087e842cc | 19f930994a570145
240 | Yarrow 12 | 3 telescopes, 5 nights, 35° | notch and companion | 84f6474ce109fb8a | 3cb3783eabe08747
241 | Pip 13 | 3 telescopes, 5 nights, 39° | notch and companion | 540cbfa9dfdd9675 | eaccabcfc4a2ed20
242 | Bramble 13 | 3 telescopes, 5 nights, 36° | waist | eef426ca033a37bf | 35f08b0a5c72388c
243 | Tuppence 13 | 3 telescopes, 5 nights, 40° | notch and companion | 5345951c65a62545 | ea2af11f75443b51
244 | Wick 13 | 3 telescopes, 5 nights, 37° | notch and companion | 8e1f05e3c3434757 | 86b86fbbcb19bdc6
245 | Marrow 13 | 3 telescopes, 5 nights, 34° | companion | c0f4b2e8eee5d648 | 57ef5b796c858d19
246 | Quince 13 | 3 telescopes, 5 nights, 38° | waist | 6bbe1f5d99277817 | 593e12890ab535c7
247 | Dimity 13 | 3 telescopes, 5 nights, 35° | notch | 55f6cec5c99f939d | 96cdbe9c979843bc
248 | Cobble 13 | 3 telescopes, 5 nights, 39° | companion | 157a418d4e10eb76 | 8a4593806362b4d5
249 | Sorrel 13 | 3 telescopes, 5 nights, 36° | notch | 8bc42824df96523d | eafbaa162a6a9217
250 | Thimble 13 | 3 telescopes, 5 nights, 40° | notch and companion | 4370c7f947449345 | 507c2376f6c50c8e
251 | Juniper 13 | 3 telescopes, 5 nights, 37° | notch | fa0a4b824683cfee | a8310f0d8d2ae0dc
252 | Nubbin 13 | 3 telescopes, 5 nights, 34° | waist and companion | 4559d8228025e103 | 575286b79d801635
253 | Ember 13 | 3 telescopes, 5 nights, 38° | waist | 5873811f62d6bd5c | 8bef1fad20c41721
254 | Tansy 13 | 3 telescopes, 5 nights, 35° | companion | 60f8aaaf18abe832 | 4d65949754ed572f
255 | Grommet 13 | 3 telescopes, 5 nights, 39° | notch | fa0d0a2156c0ab68 | d927897a6563b8ce
256 | Medlar 13 | 3 telescopes, 5 nights, 36° | waist and companion | 6782a2b3e17b54c4 | 18b85c9a09a9820f
257 | Fathom 13 | 3 telescopes, 5 nights, 40° | notch and companion | f5cfe71290e0aea2 | f32d4bbafdf2ade8
258 | Burdock 13 | 3 telescopes, 5 nights, 37° | waist and companion | 4351f0f554803641 | c63afdbbed3b37e1
259 | Clinker 13 | 3 telescopes, 5 nights, 34° | notch and companion | b8c8d3120c9671a5 | c7c4f22f04de9bf9
260 | Yarrow 13 | 3 telescopes, 5 nights, 38° | waist and companion | 9561a9b92868483c | 18fdc62d397ee65b
261 | Pip 14 | 3 telescopes, 5 nights, 35° | plain | 1749b495d104091b | 00eb993d78d938cb
262 | Bramble 14 | 3 telescopes, 5 nights, 39° | waist and companion | b3809450f41a20e8 | 6cfbe2c8cdeb78c1
263 | Tuppence 14 | 3 telescopes, 5 nights, 36° | waist | eb34adce05bedea9 | 9c15556e3b9c6ca2
264 | Wick 14 | 3 telescopes, 5 nights, 40° | waist | 5ad58ff6bf2695d0 | 07190d3ab50ec114
265 | Marrow 14 | 3 telescopes, 5 nights, 37° | waist | 9fb2db76785d4dcb | ccc2f1f3bdfbbd01
266 | Quince 14 | 3 telescopes, 5 nights, 34° | notch | a5866ddaa63d2e65 | 405679a7b16d7653
267 | Dimity 14 | 3 telescopes, 5 nights, 38° | waist and companion | 337f8f1ce211f691 | e5464000467a1450
268 | Cobble 14 | 3 telescopes, 5 nights, 35° | waist | 634b8bf48ffc86ac | fc1ba3c3e3eb9f89
269 | Sorrel 14 | 3 telescopes, 5 nights, 39° | waist | 7b5cef02bde3d8f3 | 999201aec2c276ea
270 | Thimble 14 | 3 telescopes, 5 nights, 36° | notch and companion | 041776e8bc7037b5 | 4424a9ca519f161c
271 | Juniper 14 | 3 telescopes, 5 nights, 40° | notch | 0c0f1acb9a035c24 | cc7bb574960f81dd
272 | Nubbin 14 | 3 telescopes, 5 nights, 37° | waist and companion | 29f91944a4863782 | 7c01e94c09f0d94c
273 | Ember 14 | 3 telescopes, 5 nights, 34° | waist and companion | a36aed0735a5c16c | d833cb1e6cf2b810
274 | Tansy 14 | 3 telescopes, 5 nights, 38° | plain | 24e0e50b8992518f | aa8082db49e7319b
275 | Grommet 14 | 3 telescopes, 5 nights, 35° | waist and companion | 05818864029f4f57 | 4ac5eded6a023d57
276 | Medlar 14 | 3 telescopes, 5 nights, 39° | waist | f5438541bed6f74a | ea1039fb1c6f3772
277 | Fathom 14 | 3 telescopes, 5 nights, 36° | plain | 720f9033e7597c84 | 064139c73d904302
278 | Burdock 14 | 3 telescopes, 5 nights, 40° | notch | e9cec6d4ffcd379a | b3b4a96f692ba0f2
279 | Clinker 14 | 3 telescopes, 5 nights, 37° | waist | 83c9b1fb1db0c7bc | 00e33af568583a58
280 | Yarrow 14 | 3 telescopes, 5 nights, 34° | waist and companion | 0a66086875c05d48 | bfd6478c93ffe4f7
281 | Pip 15 | 3 telescopes, 5 nights, 38° | companion | e8f2a1d03247fc7c | 6b4552e6db473b58
282 | Bramble 15 | 3 telescopes, 5 nights, 35° | notch and companion | 7bcdd7ea5fa52dac | 36352811ca349a68
283 | Tuppence 15 | 3 telescopes, 5 nights, 39° | waist | 65f94daea0baf4a4 | 3bfbe660b2d9b264
284 | Wick 15 | 3 telescopes, 5 nights, 36° | waist and companion | 4de4f67db0c1c787 | 9610f6b17cd44e7b
285 | Marrow 15 | 3 telescopes, 5 nights, 40° | notch | e216873ddbecf75d | 871ceb1a97aa9f47
286 | Quince 15 | 3 telescopes, 5 nights, 37° | waist | 796111f736050be4 | 05f006e554d8d1df
287 | Dimity 15 | 3 telescopes, 5 nights, 34° | notch | 80bfba3e179c5796 | 0d7088e09a4b5283
288 | Cobble 15 | 3 telescopes, 5 nights, 38° | waist | fec20a3ea9c388dc | 3394617ade140f22
289 | Sorrel 15 | 3 telescopes, 5 nights, 35° | notch and companion | 409b4b8749676d49 | 878c3a055543f64e
290 | Thimble 15 | 3 telescopes, 5 nights, 39° | waist | b45ebf2e2db130e5 | 7be2d5983353f98b
291 | Juniper 15 | 3 telescopes, 5 nights, 36° | waist | af577a7b0aae7d70 | 353fb7ff8182fdfa
292 | Nubbin 15 | 3 telescopes, 5 nights, 40° | waist and companion | 6316ebfcd78a16ef | 7c4ab5534f12d481
293 | Ember 15 | 3 telescopes, 5 nights, 37° | plain | f720147cd2516daa | 68ea08fa1adbd938
294 | Tansy 15 | 3 telescopes, 5 nights, 34° | notch and companion | 9660c8391dc365c0 | 5e231cc7cb6c4492
295 | Grommet 15 | 3 telescopes, 5 nights, 38° | plain | c5f4f366744d4d52 | fc14f590359d20ab
296 | Medlar 15 | 3 telescopes, 5 nights, 35° | notch and companion | f0dcc08791b052cd | f4287c3551b9ac3f
297 | Fathom 15 | 3 telescopes, 5 nights, 39° | waist and companion | e21a44d77b15bcc9 | 234474cd93e36bd3
298 | Burdock 15 | 3 telescopes, 5 nights, 36° | waist and companion | a23209d3eaa7f94d | cda53c839311bd9f
299 | Clinker 15 | 3 telescopes, 5 nights, 40° | companion | c7d220715982e6f3 | 4aeea16f48b52512
300 | Yarrow 15 | 3 telescopes, 5 nights, 37° | companion | d8dc6c80a8e29f41 | 2ac0e606a9e5b890
