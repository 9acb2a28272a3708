name,packet_rate,target_us
q0,50000,1000
q1,2400000,50
q2,300000,1000
q3,900000,1000
q4,1000,1000
q5,1000,200
q6,300000,1000
q7,50000,50
q8,900000,1000
q9,2400000,200
q10,900000,50
q11,50000,50
q12,2400000,200
q13,1000,20
q14,50000,1000
q15,1000,100
q16,1000,100
q17,900000,1000
q18,900000,200
q19,900000,1000
q20,900000,50
q21,300000,20
q22,1000,50
q23,900000,50
q24,300000,200
q25,300000,200
q26,2400000,200
q27,2400000,100
q28,2400000,1000
q29,900000,1000
q30,50000,100
q31,1000,100
q32,2400000,50
q33,300000,1000
q34,2400000,1000
q35,1000,50
q36,2400000,100
q37,300000,20
q38,1000,200
q39,900000,20
q40,300000,20
q41,900000,50
q42,1000,100
q43,900000,200
q44,1000,20
q45,2400000,1000
q46,1000,200
q47,2400000,100
q48,2400000,100
q49,2400000,50
q50,1000,100
q51,1000,20
q52,1000,1000
q53,2400000,20
q54,50000,200
q55,300000,1000
q56,300000,50
q57,1000,100
q58,300000,100
q59,50000,200
q60,900000,200
q61,2400000,200
q62,2400000,1000
q63,1000,1000
