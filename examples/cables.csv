from,to
row1-leaf1,row1-agg1
row1-leaf1,row1-agg2
row1-leaf2,row1-agg1
row1-leaf2,row1-agg2
row1-leaf3,row1-agg1
row1-leaf3,row1-agg2
row1-leaf4,row1-agg1
row1-leaf4,row1-agg2
row1-agg1,row1-agg2
row1-agg1,row1-agg2
row1-agg1,spine1
row1-agg1,spine1
row1-agg1,spine2
row1-agg1,spine2
row1-agg2,spine3
row1-agg2,spine3
row1-agg2,spine4
row1-agg2,spine4
row2-leaf1,row2-agg1
row2-leaf1,row2-agg2
row2-leaf2,row2-agg1
row2-leaf2,row2-agg2
row2-leaf3,row2-agg1
row2-leaf3,row2-agg2
row2-leaf4,row2-agg1
row2-leaf4,row2-agg2
row2-agg1,row2-agg2
row2-agg1,row2-agg2
row2-agg1,spine1
row2-agg1,spine1
row2-agg1,spine2
row2-agg1,spine2
row2-agg2,spine3
row2-agg2,spine3
row2-agg2,spine4
row2-agg2,spine4
row3-leaf1,row3-agg1
row3-leaf1,row3-agg2
row3-leaf2,row3-agg1
row3-leaf2,row3-agg2
row3-leaf3,row3-agg1
row3-leaf3,row3-agg2
row3-leaf4,row3-agg1
row3-leaf4,row3-agg2
row3-agg1,row3-agg2
row3-agg1,row3-agg2
row3-agg1,spine1
row3-agg1,spine1
row3-agg1,spine2
row3-agg2,spine3
row3-agg2,spine3
row3-agg2,spine4
row3-agg2,spine4
row4-leaf1,row4-agg1
row4-leaf1,row4-agg2
row4-leaf2,row4-agg1
row4-leaf2,row4-agg2
row4-leaf3,row4-agg1
row4-leaf3,row4-agg2
row4-leaf4,row4-agg1
row4-leaf4,row4-agg2
row4-agg1,row4-agg2
row4-agg1,row4-agg2
row4-agg1,spine1
row4-agg1,spine1
row4-agg1,spine2
row4-agg1,spine2
row4-agg2,spine3
row4-agg2,spine3
row4-agg2,spine4
row4-agg2,spine4
row5-leaf1,row5-agg1
row5-leaf1,row5-agg2
row5-leaf2,row5-agg1
row5-leaf3,row5-agg1
row5-leaf3,row5-agg2
row5-leaf4,row5-agg1
row5-leaf4,row5-agg2
row5-agg1,row5-agg2
row5-agg1,row5-agg2
row5-agg1,spine1
row5-agg1,spine1
row5-agg1,spine2
row5-agg1,spine2
row5-agg2,spine3
row5-agg2,spine3
row5-agg2,spine4
row5-agg2,spine4
row6-leaf1,row6-agg1
row6-leaf1,row6-agg2
row6-leaf2,row6-agg1
row6-leaf2,row6-agg2
row6-leaf3,row6-agg1
row6-leaf3,row6-agg2
row6-leaf4,row6-agg1
row6-leaf4,row6-agg2
row6-agg1,row6-agg2
row6-agg1,row6-agg2
row6-agg1,spine1
row6-agg1,spine1
row6-agg1,spine2
row6-agg1,spine2
row6-agg2,spine3
row6-agg2,spine3
row6-agg2,spine4
row6-agg2,spine4
row7-leaf1,row7-agg1
row7-leaf1,row7-agg2
row7-leaf2,row7-agg1
row7-leaf2,row7-agg2
row7-leaf3,row7-agg1
row7-leaf3,row7-agg2
row7-leaf4,row7-agg1
row7-leaf4,row7-agg2
row7-agg1,row7-agg2
row7-agg1,row7-agg2
row7-agg1,spine1
row7-agg1,spine1
row7-agg1,spine2
row7-agg1,spine2
row7-agg2,spine3
row7-agg2,spine3
row7-agg2,spine4
row7-agg2,spine4
row8-leaf1,row8-agg1
row8-leaf1,row8-agg2
row8-leaf2,row8-agg1
row8-leaf2,row8-agg2
row8-leaf3,row8-agg1
row8-leaf3,row8-agg2
row8-leaf4,row8-agg1
row8-leaf4,row8-agg2
row8-agg1,row8-agg2
row8-agg1,row8-agg2
row8-agg1,spine1
row8-agg1,spine1
row8-agg1,spine2
row8-agg1,spine2
row8-agg2,spine3
row8-agg2,spine3
row8-agg2,spine4
row8-agg2,spine4
row9-leaf1,row9-agg1
row9-leaf1,row9-agg2
row9-leaf2,row9-agg1
row9-leaf2,row9-agg2
row9-leaf3,row9-agg1
row9-leaf3,row9-agg2
row9-leaf4,row9-agg1
row9-leaf4,row9-agg2
row9-agg1,row9-agg2
row9-agg1,row9-agg2
row9-agg1,spine1
row9-agg1,spine1
row9-agg1,spine2
row9-agg1,spine2
row9-agg2,spine3
row9-agg2,spine3
row9-agg2,spine4
row9-agg2,spine4
row3-agg1,spine3
row5-leaf2,row8-agg2
