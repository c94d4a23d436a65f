id,workaround,model,panel,board,firmware,outcome
101,disable-psr,Aster 14,LX140,K7,1.2,helped
102,disable-psr,Birch 13,LX140,K7,1.4,helped
103,disable-psr,Cedar 15,LX140,K7,1.10,helped
104,disable-psr,Aster 14,OV140,K7,1.2,harmed
