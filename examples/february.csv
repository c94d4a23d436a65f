id,workaround,model,panel,board,firmware,outcome
105,disable-psr,Birch 13,LX140,K7,1.7,harmed
106,disable-psr,Cedar 15,LX140,K7,1.12,helped
107,disable-psr,Aster 14,OV140,K7,1.2,helped
