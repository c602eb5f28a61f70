P6
168 64
255
04@04@04@Z\`»Ό½δδδ‘”‘”ΡΡÒίίί΄΄¶8:?΅Ά¤ΤΤΤΰΰΰΈΈΉ>?D;<Aζζζyz}ΉΊ»θθθθθθθθθ››‘ΩΩΪίίί–—™9;?θθθθθθθθθθθθθθθMOS>?D»Ό½έέέΗΘΙRSXCEIΏΏΑαααΏΏΑ<=B$&,®―°βββΓΓΔ=>C04@%!3©X?Ϊm8Όa=*C,7Ή`?Ωm7Ή`<*=+6µ^>Φk8ΑcQ39(@ΰp@ΰp@ΰp@ΰp@ΰpL1,K<Ρj>Χl.’N5΄]@ΰp@ΰp@ΰp/–Q;)?ήo'vB0S<Νg>Ψm6²\=+,M;Ιg>Χl4®[8) Y76µ^?άn,MKLQRSX‘”:<@$%+‰ΟΟΠKLQ*,1!&hjmΤΥΥµµ·ΑΑΒyz}ΉΊ»UVZ‹»Ό½:<@$&,DFJ=>CΪΪΫΚΚΛ€ƒMOSβββ "'ΤΤΤfgjopsΟΟΠ£¤¦ ΅£ %wx|ΟΟΠ04@1T0›S'tC:Θf<Νg#d:%l>:Θf9Γd)|FM1?Ϊm"=*=Òk+†I6µ^:)%!D-5΄]S45®[7»`'vBJ0+#!#f<;Ξh,‰K:)$ +†J:ΘfJ0Q3/•Q,M‘‘”').θθθ%'-MOSθθθ "'ghk„…¥¦§yz}ΉΊ»PRVήήή68=‹“γγδ:<@ΰΰΰ=>C79>ΰΰΰίίί>?Dγγγ:<@ίίίDFJ04@?άn:)>ΧlD-7(>Ψm>Χl=+>Ϋn:)>Ψm=*+†I-L>Φl7(5΄]P2$e;)€G1΅T'vBM1@ΰp")!@ΰp&!,K,M‘‘”RSXÒÒÒ—ΪΪΫθθθ "'ΖΖΗ$¥¦§yz}ΉΊ»ΞΞΟΞΞΟ΅Ά¤-/4127ίίίyz}ΪΪΫΙΚΚ^`cΧΧΨ?AF…†‰‚ƒ…RSXΟΟΠ79>ΰΰΰίίί\^b35:θθθ!‚„$&,ΑΑΒfgj04@4&@ΰp)~E%!7»`#d:7(>Ψm>Χl![8*H*FQ3:Θf<Οi?,1%>Χl'vB=Òk9Γc!]75΄]:Ηe:Ηe0T.$"9Ώb1΅T'vB.“O=Σk@ΰp/—PQ3;Λg,K,M‘‘”!&ΛΛΜWX\ %/06|}€RSX“”–ghk¥¦§yz}RSX46;8:?΅Ά¤ΖΖΗ=>Cδδδ”•—!HINββγ017WX\ΗΘΙBDHΜΜΝθθθήήήLMQΤΤΤhilpqtδδδefj=>Cεεε %ΡΡÒACH¶¶Έpqt04@=*?έo;ΚgA,5°\%m?<Νg$e;%m??άn#c;B,:Εe@ΰp>ΦlJ0 V58Βc=*?άn-NG/>Ϊn0%Q35'8)0S9Ώb-M$e;1΅T'vB/%(yDQ3!9Δd V5,K,M‘‘”µµ·yz}ΤΥΥ*,1<=BΐΐΑ¥¦§yz} εεε68=46;θθθ017ΉΊ»bcg««­xy|$άάάdeiBDHΪΪΫ138CEIΎΎΐέέέ»Ό½YZ^35:θθθΑΑΒfgj04@4&@ΰp7»`#d:C,7Έ_>Φk/—P6µ^!X6=Υk#b:B,=Òk2&3¥W'uB5'@ΰp0%5΄]"`:?έo7(<*7Ί_1΅T'vB;Ξh+#5―\'vB,K,M‘‘”ªª¬‹ΨΨΩMOShjmθθθθθθθθθθθθθθθ΅γγγ8:?!εεε/06ΈΈΉcdh&(.γγγ)+0:;@εεεΉΉΊhjm!άάά127γγγ:<@ήήήDFJ04@?άn:)>ΦlD-=Υk0%:)?έo6³\#f<'!?άn*"?έo/%6²\#a:?άn8)#f<@ΰp@ΰp@ΰp@ΰp@ΰp/R<ΠjL12¤V+‡J,K,M““”–΅.05jko+-2#$*‚„ααα%'-¥¦§yz}#$*YZ^%'-%'-’ΚΚΛ««­‘@BGβββ017wx|°±²)+0ΚΚΛOQU$ήήή`ae9;?ήήήEGK:;@$%++-2°±²£¤¦ #tuxΠΠΡ04@1T0™Q'rA;Ιf:)$ ,#0Q3«Y>Φl"^89(>ΦlE.'tC3«Y3¦W,K@,?Ϊm0%# !X6&!&!,K9Γd1΅T'vB*"9ΓdO2/$$h=,## )~E?Ωm&!/R0Q-L-Mklpθθθθθθθθθθθθhjm').θθθθθθθθθθθθθθθ<=B(*/±²³ΪΪΫααα½ΎΏMNR¥¦§yz}%'-½ΎΏίίίάάά¬­―249(*/°±²ΰΰΰΛΛΜ]_bΘΙΙ`ae/06θθθZ\`LMQΏΏΑήήήΞΞΟpqtrsvΪΪΫΰΰΰΆ£¥"$)%'-―°±ββγΔΔΕ>?D04@&!3ªY>Ϊn8½a=+&o@=Òk>Ψm0T#J07Ή`>Φl:Ηe%m?9Βc"^9)"3«Y>Ψm9Δd!\7&!6·_>Χl=Υk2¨X3&1΅T'vB/%@ΰp Y7)"4¬Y=Òk?Ωm6·_K0)!@ΰp@ΰp@ΰp@ΰp@ΰp<*$i=@ΰp@ΰp@ΰp@ΰp#f<04@04@04@04@04@04@04@04@04@04@04@04@04@04@04@04@04@04@04@04@04@04@04@04@04@04@04@04@04@04@04@04@04@04@04@04@04@04@04@04@04@04@04@04@04@04@04@04@04@04@04@04@04@04@04@04@04@04@04@04@04@04@04@04@04@04@04@04@04@04@04@04@04@04@04@04@04@04@04@04@04@04@04@04@04@04@04@04@04@04@04@04@04@04@04@04@04@04@04@04@04@04@04@04@04@04@04@04@04@04@04@04@04@04@04@04@04@04@04@04@04@04@04@04@04@04@04@04@04@04@04@04@04@04@04@04@04@04@04@04@04@04@04@04@04@04@04@04@04@04@04@04@04@04@04@04@04@04@04@04@04@04@04@04@04@04@04@04@04@04@04@04@````````````````````````````````````````````````````````````````````````````````````04@````````````````````````````````````````````````````````````````````````````````````04@````````````````````````````````````````````````````````````````````````````````````b*,ΝJDϋWO;:°A>ιRJφVNΚHCC!$ΛIDÿXPÿXPÿXPª?<= "ÿXPÿXPÿXPÿXPÿXPS&(H#%ÒJFχVNÒJFA #&ΏFAψVNΦLFB $;:εPJυUNΕGC<#@ #ύWO„43›;8ξSLυUN¤>;C!$ΝJDσUMΪNHY')04@````C‚IΝήΟσχσΪηάY‘_``d›Όξτουψυ¤Γ§````@€Fύώύ„­`bΏΆεξζυψυΕΨΗ<}C`````````&o.ΏΥΑψϊψΦδΧBH``H…NÒαΤχωχÒαΤA€G`=~CÿÿÿÿÿÿÿÿÿÿÿÿÿÿÿSY`ΛέΝÿÿÿÿÿÿÿÿÿªΖ­``°Λ³ιπιφωφΚΫΛC‚I``b—hΝήΟϋύϋΏΆ``````Q%(Y')©><;:Q%(-!q//ιRKΛID\()B $οSMιRJo..y10γPJ³B?―A=‚33γPJ;8> "&–98γPJΖGCΤKF„43—:7ΝJD> "&J#%ήNH‹65T&(ψVN"04@````ήιί‹²aTZψϊψ"l)`—ΊΝήΟ>D&o.J‡P```aΖΩΘΤβΥ„­`dΌ>D&n-–Ήγμδa````````³Μ¶―Κ²j&‚¬‡γμδbdιπιoscy¦}γμδbaeeeBHοτπd`ΛέΝ\“aeec``Q‹W-s4!k(q΅vιρκa`Q‹WY‘_©Ζ¬ΏΆ``````›;8;:T&(ÿXP"ΛIDW')—:7;9;"φVNυUNC!$ϊVN> "υUNJ#%*ÿXP'p..76µC>„43τUM:"ωVO> "φVNB $04@```aωϋϊ>D``φωφBHcτψτ:|A``````p tµ”µΞ·„­`````*q1ÿÿÿ'p/```````f ϊόϊ>D`dυψυJ‡P;}Bφωφ``aυψυC‚I````—ΊΎ΅``ΛέΝW]````````TZÿÿÿ"l)```›ΌΏΆ``````›;8;:¥>;πSMÿXP«?<ΛIDβOIβOI±A>0 μRLD!%;"φVNυUNd+,7!ÿXP75&ΤKFo..Y')ηQJ"ΩMGµC>„435 υUN„43οSMέOHf,,‘8675Y')γPJ04@````‘¶•΄‘dY‘_γμδf 5x;υψυ„­οτπέιήf™k``"l)ΩεΪi%µΞ·„­`````Y‘_ηοηb```````7z>ÿÿÿg"³&o.ΤβΥos;}Bφωφ``aυψυdj```dμσνDƒK``ΛέΝβμγβμγ±Λ΄0u7```¥Γ¨πυρÿÿÿ«Η­````›ΌΏΆ``````›;8;:2 ‡54Y')Y')8!<#°A>ΩMG_)*ΫNHιRJq/.z10ϋWOn..B $όWOζQKF"%ΘHCz10!ίNH_)*΅<:p..µC>„43B $ϋWOΆ=:N$'ψVO3!G"%ΰOIÿXPτUMR%'04@````G…MΰκαÿÿÿτψτRW`BHϋύϋΆΑ¥g"N‰Tψϋω3w:`΅Α¤p t`µΞ·„­````!k(ίκΰ_”d````````BHόύόj&ζξηF„MΘΪΚz¦~dιπιq uez¦~ϋύϋns```_”dΫηέ```Y‘_8{?<}C°Λ³ΩεΪb``j&2v9‡―‹Y‘_````›ΌΏΆ``````›;8;:ιRK-όWO:"»D@ƒ33H#%ΡJFσUM«?<ΝJDa*+7!ÿXPΤKFo..ΗGC„43A #ΣKEµC>„438!ÿXP3!ΛIDk,-ςTMm-.G"%οSM5!04@```i%ςφςmrdG…Mοτπ5y<8{?ÿÿÿ3w:``ΛέΝkpA€GΣβΤb`µΞ·„­```f ΗΪΙ„­`````````7z>ÿÿÿe``ΤβΥos`H…NΡΰΣσχσ«Η­ΝήΟa–f```»Ρ½ƒ­‡``````f!όύό:|A````aιρκ-s4```›ΌΏΆ``````›;8;:νRLS&(ϊVN<#(ϊVN,ςTM4 ϊVN> "τUMJ#%ΊC@:7q//ÿXPÿXPÿXPÿXPÿXP­@=όWO2 ΚHCl-.?#όWOΛICq//04@```?Eόύόa``ΛάΜq΅vg"όύό2v9``ΚΫΛlqq΅vÿÿÿÿÿÿÿÿÿÿÿÿÿÿÿ­Ι°`cΊΡΌΊ›``````````f ϊόϊ>D`cτψτJ‡P````g"ςφς4x:``(p0ϊόϊ,s3``````dϊόϊ<}C````aνσξSY```›ΌΏΆ``````;9΅<:1 t/0.%75χVN'%a*+'':9ήNH‚33ΑFA,ήNHV')?#&.¬?<ΑFA³B?­@<32δPJ­@=¬?<µC>„43ΌD@›;8E"%ψVN3!τUMh+,= "τUMK$&04@```i%τψτh›ma=~CτψτK‡Q`ΌÒΎ›ΌcE„Lψϊψ3w:````µΞ·„­`a­Ι°¬Θ®f eea``,s3ήιίV\```³Μ¶­Θ―h$ªƒδνεc`?E&n-.t5¬Θ®ΑΦΓ```‚¬‡ΑΦΓ```%n,a–f'p/'p/½ήιίd1v8t£y.t5%n,³χωχ'p/`beΎ΅΅Α¤eb````u/0ÿXPÿXPÿXPÿXPq//+ΒGBοSMχVNΟJES&''ΟJEυUNςTM½EA6!άNGi,-2 ÿXPb*,|21οSMφVN²B>$'ΐFAψVOΧLGC!$*ÿXPÿXPÿXPÿXPÿXPA #µC>„43+ΑFAφVNίNHe+,R%'ÒJFτUMβOIz1004@````RWÒαΤτψτβμγz¦~``+r2ΑΦΓφωφίκΰe™j`````µΞ·„­`*q1ÿÿÿÿÿÿÿÿÿÿÿÿÿÿÿA€G``2v9ÿÿÿb—h```'p/ΐΥΒψϋωΧδΨC‚I``|¨€οτπφωφ²Μµ$m+```άθέi›n```'p/ΟίΡυψυςφς½Σΐ6z=`+r2ΒΦΔοτπχωχΟίΡSX``u£zÿÿÿÿÿÿÿÿÿÿÿÿq΅v````04@````````````````````````````````````````````````````````````````````````````````````04@````````````````````````````````````````````````````````````````````````````````````04@````````````````````````````````````````````````````````````````````````````````````ττπττπττπττπττπττπττπττπττπττπττπττπττπττπττπττπττπττπττπττπττπττπττπττπττπττπττπττπττπττπττπττπττπττπττπττπττπττπττπττπττπττπττπττπττπττπττπττπττπττπττπττπττπττπττπττπττπττπττπττπττπττπττπττπττπττπττπττπττπττπττπττπττπττπττπττπττπττπττπττπττπττπττπττπττπττπττπττπττπττπττπττπττπττπττπττπττπττπττπττπττπττπττπττπττπττπττπττπττπττπττπττπττπττπττπττπττπττπττπττπττπττπττπττπττπττπττπττπττπττπττπττπττπττπττπττπττπττπττπττπττπττπττπττπττπττπττπττπττπττπττπττπττπττπττπττπττπττπττπττπττπττπττπττπττπττπττπττπττπττπττπττπττπττπττπττπττπττπττπττπττπττπττπττπττπττπττπττπττπττπττπττπττπττπττπττπττπττπττπττπττπττπττπττπττπττπττπττπττπττπττπττπττπττπττπττπττπττπττπττπττπττπττπττπττπττπττπττπττπττπττπττπττπττπττπττπττπττπττπττπττπττπττπττπττπττπττπττπττπττπττπττπττπττπττπττπττπττπττπττπττπττπττπττπττπττπττπττπττπττπττπττπττπττπττπττπττπττπττπττπττπττπττπττπττπττπττπττπττπττπττπττπττπττπττπττπττπττπττπττπττπττπττπττπττπττπττπττπττπττπττπττπττπττπττπττπττπττπττπττπττπττπττπττπττπττπττπττπττπττπττπττπττπττπττπττπττπττπττπττπττπττπττπττπττπττπττπττπττπττπττπττπττπττπττπττπττπττπττπττπττπττπττπττπττπττπττπττπττπττπττπττπττπττπττπττπττπττπττπττπττπττπττπττπττπττπττπττπττπττπττπττπττπττπττπττπττπττπττπττπττπττπττπττπττπττπττπττπττπττπττπττπττπττπττπττπττπττπττπττπττπττπττπττπττπττπττπττπττπττπττπττπττπττπττπττπττπττπττπττπττπττπττπττπττπττπττπττπττπττπττπττπττπττπττπττπττπττπττπττπττπττπ @€#B&D‚)Fƒ,H„/J…2L†5N‡8P;R‰>TAV‹DXGZJ\M^P`Sb‘Vd’Yf“\h”_j•bl–en—hpkr™ntqv›txwzz|}~€€ ƒ‚΅†„Ά‰†£¤¥’¦•§ττπττπττπττπττπττπττπττπττπττπττπττπττπττπττπNNM΅΅ττπττπττπττπττπττπΰΰά   δδΰττπττπττπττπττπττπττπττπττπττπττπττπττπττπττπττπττπττπττπττπττπττπττπττπττπττπττπττπττπττπττπττπττπττπττπττπττπττπττπττπττπττπττπττπττπττπττπττπττπττπNNM΅΅ττπττπττπττπττπττπΰΰά   δδΰττπττπττπττπττπττπττπττπττπττπττπττπττπττπττπττπττπττπττπττπττπττπττπττπττπττπττπττπττπττπττπττπττπττπττπττπττπττπττπττπττπ @€#B&D‚)Fƒ,H„/J…2L†5N‡8P;R‰>TAV‹DXGZJ\M^P`Sb‘Vd’Yf“\h”_j•bl–en—hpkr™ntqv›txwzz|}~€€ ƒ‚΅†„Ά‰†£¤¥’¦•§ττπττπττπττπττπττπ[[Z      ###::9σσοττπττπ――¬ΡΡΝττπττπττπττπττπττπΰΰά   δδΰττπττπττπττπττπττπττπσσοUUT   ΜΜΙττπττπ¨¨¥PPP**)###ττπττπττπττπττπττπττπττπvvt            ——•ττπττπττπττπττπττπττπττπττπττπ[[Z      ###::9σσοττπττπ――¬ΡΡΝττπττπττπττπττπττπΰΰά   δδΰττπττπττπττπττπττπττπσσοUUT   ΜΜΙττπττπ¨¨¥PPP**)###ττπττπττπττπττπττπττπττπvvt            ——•ττπττπττπττπττπττπττπττπττπττπ @€#B&D‚)Fƒ,H„/J…2L†5N‡8P;R‰>TAV‹DXGZJ\M^P`Sb‘Vd’Yf“\h”_j•bl–en—hpkr™ntqv›txwzz|}~€€ ƒ‚΅†„Ά‰†£¤¥’¦•§ττπττπττπττπττπττπ[[Z{{zρρνννιΐΐ½***££΅ττπττπττπττπττπττπττπττπττπττπΰΰά   δδΰττπττπττπττπττπττπττπ››XXW   ΜΜΙττπττπΈΈµ¬¬©››###ττπττπττπττπττπττπττπττπvvtwwuννιννιννιρρνττπττπττπττπττπττπττπττπττπττπ[[Z{{zρρνννιΐΐ½***££΅ττπττπττπττπττπττπττπττπττπττπΰΰά   δδΰττπττπττπττπττπττπττπ››XXW   ΜΜΙττπττπΈΈµ¬¬©››###ττπττπττπττπττπττπττπττπvvtwwuννιννιννιρρνττπττπττπττπττπττπττπττπττπττπ @€#B&D‚)Fƒ,H„/J…2L†5N‡8P;R‰>TAV‹DXGZJ\M^P`Sb‘Vd’Yf“\h”_j•bl–en—hpkr™ntqv›txwzz|}~€€ ƒ‚΅†„Ά‰†£¤¥’¦•§ττπττπττπττπττπττπ[[Z||zττπττπττπXXW{{zττπττπNNM΅΅ττπττπίίΫ__^--->>>££΅   δδΰττπττπττπττπττπττπΧΧΤ<<;ΠΠΝ   ΜΜΙττπττπττπττπµµ²###ττπττπττπττπττπττπττπττπvvtyyxττπττπττπττπττπττπττπττπττπττπττπττπττπττπ[[Z||zττπττπττπXXW{{zττπττπNNM΅΅ττπττπίίΫ__^--->>>££΅   δδΰττπττπττπττπττπττπΧΧΤ<<;ΠΠΝ   ΜΜΙττπττπττπττπµµ²###ττπττπττπττπττπττπττπττπvvtyyxττπττπττπττπττπττπττπττπττπττπττπττπττπττπ @€#B&D‚)Fƒ,H„/J…2L†5N‡8P;R‰>TAV‹DXGZJ\M^P`Sb‘Vd’Yf“\h”_j•bl–en—hpkr™ntqv›txwzz|}~€€ ƒ‚΅†„Ά‰†£¤¥’¦•§ττπττπττπττπττπττπ[[Z||zττπττπΧΧΣ000¨¨¥ττπττπNNM΅΅ττπττπRRQkkjλλθββήRRQ   δδΰττπττπττπττπττπσσοUUT««¨ΰΰά   ΜΜΙττπττπττπττπµµ²###ττπττπττπττπττπττπττπττπvvt333776IIH‰‰‡λλθττπττπττπττπττπττπττπττπττπττπ[[Z||zττπττπΧΧΣ000¨¨¥ττπττπNNM΅΅ττπττπRRQkkjλλθββήRRQ   δδΰττπττπττπττπττπσσοUUT««¨ΰΰά   ΜΜΙττπττπττπττπµµ²###ττπττπττπττπττπττπττπττπvvt333776IIH‰‰‡λλθττπττπττπττπττπττπττπττπττπττπ @€#B&D‚)Fƒ,H„/J…2L†5N‡8P;R‰>TAV‹DXGZJ\M^P`Sb‘Vd’Yf“\h”_j•bl–en—hpkr™ntqv›txwzz|}~€€ ƒ‚΅†„Ά‰†£¤¥’¦•§ττπττπττπττπττπττπ[[Z))(333000!!!llkσσοττπττπNNM΅΅ττπΧΧΣ   ααέττπττπΌΌΉ   δδΰττπττπττπττπττπ››``^ττπΰΰά   ΜΜΙττπττπττπττπµµ²###ττπττπττπττπττπττπττπττπΌΌΉΓΓΏΧΧΣµµ²???ggfττπττπττπττπττπττπττπττπττπττπ[[Z))(333000!!!llkσσοττπττπNNM΅΅ττπΧΧΣ   ααέττπττπΌΌΉ   δδΰττπττπττπττπττπ››``^ττπΰΰά   ΜΜΙττπττπττπττπµµ²###ττπττπττπττπττπττπττπττπΌΌΉΓΓΏΧΧΣµµ²???ggfττπττπττπττπττπττπττπττπττπττπ @€#B&D‚)Fƒ,H„/J…2L†5N‡8P;R‰>TAV‹DXGZJ\M^P`Sb‘Vd’Yf“\h”_j•bl–en—hpkr™ntqv›txwzz|}~€€ ƒ‚΅†„Ά‰†£¤¥’¦•§ττπττπττπττπττπττπ[[ZttrΰΰάίίΫΖΖΓMMLwwvττπττπNNM΅΅ττπΐΐ½)))ττπττπττπΩΩΦ   δδΰττπττπττπττπΨΨΥ665έέΪττπΰΰά   ΜΜΙττπττπττπττπµµ²###ττπττπττπττπττπττπττπττπττπττπττπττπΌΌΉ"""κκηττπττπττπττπττπττπττπττπττπ[[ZttrΰΰάίίΫΖΖΓMMLwwvττπττπNNM΅΅ττπΐΐ½)))ττπττπττπΩΩΦ   δδΰττπττπττπττπΨΨΥ665έέΪττπΰΰά   ΜΜΙττπττπττπττπµµ²###ττπττπττπττπττπττπττπττπττπττπττπττπΌΌΉ"""κκηττπττπττπττπττπττπττπττπττπ @€#B&D‚)Fƒ,H„/J…2L†5N‡8P;R‰>TAV‹DXGZJ\M^P`Sb‘Vd’Yf“\h”_j•bl–en—hpkr™ntqv›txwzz|}~€€ ƒ‚΅†„Ά‰†£¤¥’¦•§ττπττπττπττπττπττπ[[Z||zττπττπττπ›***ττπττπNNM΅΅ττπΧΧΣ   κκζττπττπΕΕΒ   δδΰττπττπττπττπ¨¨¥%%%000000///   ---‰‰‡ττπττπττπµµ²###ττπττπττπττπττπττπττπττπττπττπττπττπΒΒΏ!!!ιιεττπττπττπττπττπττπττπττπττπ[[Z||zττπττπττπ›***ττπττπNNM΅΅ττπΧΧΣ   κκζττπττπΕΕΒ   δδΰττπττπττπττπ¨¨¥%%%000000///   ---‰‰‡ττπττπττπµµ²###ττπττπττπττπττπττπττπττπττπττπττπττπΒΒΏ!!!ιιεττπττπττπττπττπττπττπττπττπ @€#B&D‚)Fƒ,H„/J…2L†5N‡8P;R‰>TAV‹DXGZJ\M^P`Sb‘Vd’Yf“\h”_j•bl–en—hpkr™ntqv›txwzz|}~€€ ƒ‚΅†„Ά‰†£¤¥’¦•§ττπττπττπττπττπττπ[[Z{{zρρνππμΧΧΣSSRNNMττπττπNNM΅΅ττπττπQQQ‡‡…ττπρρνeed   δδΰττπττπττπττπλλθέέΪέέΪέέΪΛΛΘ   ΊΊ·θθδττπρρνννι°°®###ννιννιττπττπ®®«ττπττπΨΨΥθθδΕΕΒHHG]]\ττπττπττπττπττπττπττπττπττπττπ[[Z{{zρρνππμΧΧΣSSRNNMττπττπNNM΅΅ττπττπQQQ‡‡…ττπρρνeed   δδΰττπττπττπττπλλθέέΪέέΪέέΪΛΛΘ   ΊΊ·θθδττπρρνννι°°®###ννιννιττπττπ®®«ττπττπΨΨΥθθδΕΕΒHHG]]\ττπττπττπττπττπττπττπττπττπττπ @€#B&D‚)Fƒ,H„/J…2L†5N‡8P;R‰>TAV‹DXGZJ\M^P`Sb‘Vd’Yf“\h”_j•bl–en—hpkr™ntqv›txwzz|}~€€ ƒ‚΅†„Ά‰†£¤¥’¦•§ττπττπττπττπττπττπ[[Z      !!!111eedΩΩΦττπττπNNM΅΅ττπττπέέΪ]]\JJIXXW›   δδΰττπττπττπττπττπττπττπττπΰΰά   ΜΜΙττπττπ΅΅               δδΰττπssqXXWττπττπYYX000%%%::9{{zζζβττπττπττπττπττπττπττπττπττπττπ[[Z      !!!111eedΩΩΦττπττπNNM΅΅ττπττπέέΪ]]\JJIXXW›   δδΰττπττπττπττπττπττπττπττπΰΰά   ΜΜΙττπττπ΅΅               δδΰττπssqXXWττπττπYYX000%%%::9{{zζζβττπττπττπττπττπττπττπττπττπττπ @€#B&D‚)Fƒ,H„/J…2L†5N‡8P;R‰>TAV‹DXGZJ\M^P`Sb‘Vd’Yf“\h”_j•bl–en—hpkr™ntqv›txwzz|}~€€ ƒ‚΅†„Ά‰†£¤¥’¦•§ττπττπττπττπττπττπττπττπττπττπττπττπττπττπττπττπττπττπττπττπττπττπττπττπττπττπττπττπττπττπττπττπττπττπττπττπττπττπττπττπττπττπττπττπττπττπττπττπττπττπττπττπττπττπττπττπττπττπττπττπττπττπττπττπττπττπττπττπττπττπττπττπττπττπττπττπττπττπττπττπττπττπττπττπττπττπττπττπττπττπττπττπττπττπττπττπττπττπττπττπττπττπττπττπττπττπττπττπττπττπττπττπττπττπττπττπττπττπττπττπττπττπττπττπττπττπττπττπ @€#B&D‚)Fƒ,H„/J…2L†5N‡8P;R‰>TAV‹DXGZJ\M^P`Sb‘Vd’Yf“\h”_j•bl–en—hpkr™ntqv›txwzz|}~€€ ƒ‚΅†„Ά‰†£¤¥’¦•§ττπττπττπττπττπττπττπττπττπττπττπττπττπττπττπττπττπττπττπττπττπττπττπττπττπττπττπττπττπττπττπττπττπττπττπττπττπττπττπττπττπττπττπττπττπττπττπττπττπττπττπττπττπττπττπττπττπττπττπττπττπττπττπττπττπττπττπττπττπττπττπττπττπττπττπττπττπττπττπττπττπττπττπττπττπττπττπττπττπττπττπττπττπττπττπττπττπττπττπττπττπττπττπττπττπττπττπττπττπττπττπττπττπττπττπττπττπττπττπττπττπττπττπττπττπττπττπττπ @€#B&D‚)Fƒ,H„/J…2L†5N‡8P;R‰>TAV‹DXGZJ\M^P`Sb‘Vd’Yf“\h”_j•bl–en—hpkr™ntqv›txwzz|}~€€ ƒ‚΅†„Ά‰†£¤¥’¦•§ττπττπττπττπττπττπττπττπττπττπττπττπττπττπττπττπττπττπττπττπττπττπττπττπττπττπττπττπττπττπττπττπττπττπττπττπττπττπττπττπττπττπττπττπττπττπττπττπττπττπττπττπττπττπττπττπττπττπττπττπττπττπττπττπττπττπττπττπττπττπττπττπττπττπττπττπττπττπττπττπττπττπττπττπττπττπττπττπττπττπττπττπττπττπττπττπττπττπττπττπττπττπττπττπττπττπττπττπττπττπττπττπττπττπττπττπττπττπττπττπττπττπττπττπττπττπττπττπ @€#B&D‚)Fƒ,H„/J…2L†5N‡8P;R‰>TAV‹DXGZJ\M^P`Sb‘Vd’Yf“\h”_j•bl–en—hpkr™ntqv›txwzz|}~€€ ƒ‚΅†„Ά‰†£¤¥’¦•§ττπττπττπττπττπττπττπττπττπττπττπττπττπττπττπττπττπττπττπττπττπττπττπττπττπττπττπττπττπττπττπττπττπττπττπττπττπττπττπττπττπττπττπττπττπττπττπττπττπττπττπττπττπττπττπττπττπττπττπττπττπττπττπττπττπττπττπττπττπττπττπττπττπττπττπττπττπττπττπττπττπττπττπττπττπττπττπττπττπττπττπττπττπττπττπττπττπττπττπττπττπττπττπττπττπττπττπττπττπττπττπττπττπττπττπττπττπττπττπττπττπττπττπττπττπττπττπττπ @€#B&D‚)Fƒ,H„/J…2L†5N‡8P;R‰>TAV‹DXGZJ\M^P`Sb‘Vd’Yf“\h”_j•bl–en—hpkr™ntqv›txwzz|}~€€ ƒ‚΅†„Ά‰†£¤¥’¦•§ττπττπττπττπττπττπττπττπττπττπττπττπττπττπττπττπττπττπττπττπττπττπττπττπττπττπττπττπττπττπττπττπττπττπττπττπττπττπττπττπττπττπττπττπττπττπττπττπττπττπττπττπττπττπττπττπττπττπττπττπττπττπττπττπττπττπττπττπττπττπττπττπττπττπττπττπττπττπττπττπττπττπττπττπττπττπττπττπττπττπττπττπττπττπττπττπττπττπττπττπττπττπττπττπττπττπττπττπττπττπττπττπττπττπττπττπττπττπττπττπττπττπττπττπττπττπττπττπ @€#B&D‚)Fƒ,H„/J…2L†5N‡8P;R‰>TAV‹DXGZJ\M^P`Sb‘Vd’Yf“\h”_j•bl–en—hpkr™ntqv›txwzz|}~€€ ƒ‚΅†„Ά‰†£¤¥’¦•§ττπττπττπττπττπττπττπττπττπττπττπττπττπττπττπττπττπττπττπττπττπτρΞK)b¨ζττπττπττπττπττπττπττπττπττπττπττπττπττπττπττπττπττπττπττπττπττπττπττπττπττπττπττπττπττπττπττπττπττπττπττπττπττπττπττπττπττπττπττπττπττπττπττπττπττπττπττπττπττπττπττπττπττπττπττπττπττπτρΞK)b¨ζττπττπττπττπττπττπττπττπττπττπττπττπττπττπττπττπττπττπττπττπττπττπττπττπττπττπττπττπττπττπττπττπττπττπττπττπττπττπττπττπ @€#B&D‚)Fƒ,H„/J…2L†5N‡8P;R‰>TAV‹DXGZJ\M^P`Sb‘Vd’Yf“\h”_j•bl–en—hpkr™ntqv›txwzz|}~€€ ƒ‚΅†„Ά‰†£¤¥’¦•§ττπττπττπττπττπττπττπττνΡJ$!+`¥έστπττπττπττπττπττπττπττπττπττπτρΞK)b¨ζττπττπττπττπττπττπττπττπττπττπττπττπτρÒ›X-"#C†ΙνττπτρΣ―‚gTC5*%$)0?TsΖεοττπττπττπττπττπττπτπΦ²ƒ\B1(')5GdΌΰξττπττπττπττπττπττπττπττπττπττπττπττνΡJ$!+`¥έστπττπττπττπττπττπττπττπττπττπτρΞK)b¨ζττπττπττπττπττπττπττπττπττπττπττπττπτρÒ›X-"#C†ΙνττπτρΣ―‚gTC5*%$)0?TsΖεοττπττπττπττπττπττπτπΦ²ƒ\B1(')5GdΌΰξττπττπττπττπ @€#B&D‚)Fƒ,H„/J…2L†5N‡8P;R‰>TAV‹DXGZJ\M^P`Sb‘Vd’Yf“\h”_j•bl–en—hpkr™ntqv›txwzz|}~€€ ƒ‚΅†„Ά‰†£¤¥’¦•§ττπττπττπττπττπττπττπτοΑ€>%.0.)R•ΧςπττπττπττπττπττπττπττπττπττπτρΞK)b¨ζττπττπττπττπττπττπττπττπττπττπττπττνΦ›XBVVC'C†Ινττπτπΐ—{©½ΙΧαΰέΛ¦vE)1gªδσπττπττπττπττπττμΞJ*?n«ΥζοηΛe7-XΧςπττπττπττπττπττπττπττπττπττπττπτοΑ€>%.0.)R•ΧςπττπττπττπττπττπττπττπττπττπτρΞK)b¨ζττπττπττπττπττπττπττπττπττπττπττπττνΦ›XBVVC'C†Ινττπτπΐ—{©½ΙΧαΰέΛ¦vE)1gªδσπττπττπττπττπττμΞJ*?n«ΥζοηΛe7-XΧςπττπττπττπ @€#B&D‚)Fƒ,H„/J…2L†5N‡8P;R‰>TAV‹DXGZJ\M^P`Sb‘Vd’Yf“\h”_j•bl–en—hpkr™ntqv›txwzz|}~€€ ƒ‚΅†„Ά‰†£¤¥’¦•§ττπττπττπττπττπττπττπλ·q6)W―A'D‰ΜνττπττπτσΰΒ“fK8/,--/3<N}²εσπτρΞK)b¨ζττπσλΚd==`–ΙιοττπττπττπττπττπττπρΦYBj¬Θ–U)C†ΙνττπττπττπττπττπττοήW(<{ΓππττπττπττπττπτπΏ~=)ZΫστπττπρΥM(HΠνττπττπττπττπττπττπττπττπττπττπλ·q6)W―A'D‰ΜνττπττπτσΰΒ“fK8/,--/3<N}²εσπτρΞK)b¨ζττπσλΚd==`–ΙιοττπττπττπττπττπττπρΦYBj¬Θ–U)C†ΙνττπττπττπττπττπττοήW(<{ΓππττπττπττπττπτπΏ~=)ZΫστπττπρΥM(HΠνττπττπττπ @€#B&D‚)Fƒ,H„/J…2L†5N‡8P;R‰>TAV‹DXGZJ\M^P`Sb‘Vd’Yf“\h”_j•bl–en—hpkr™ntqv›txwzz|}~€€ ƒ‚΅†„Ά‰†£¤¥’¦•§ττπττπττπττπττπττπτσΰ©d.-b¥γπΝK'<z½ντπττπρΝG/YÒηστπρλΨΙΙΤλτπτρΞK)b¨ερίµ€O7Hw­ΪππττπττπττπττπττπττπτρÒ›Y@f©ΫράU)C†Ινττπττπττπττπττπτσΰ°l5/c¤βσπττπττπττπττπσί›X)@ƒΘνττπττπτοΈu3)e­ηττπττπττπττπττπττπττπττπττπτσΰ©d.-b¥γπΝK'<z½ντπττπρΝG/YÒηστπρλΨΙΙΤλτπτρΞK)b¨ερίµ€O7Hw­ΪππττπττπττπττπττπττπτρÒ›Y@f©ΫράU)C†Ινττπττπττπττπττπτσΰ°l5/c¤βσπττπττπττπττπσί›X)@ƒΘνττπττπτοΈu3)e­ηττπττπττπ @€#B&D‚)Fƒ,H„/J…2L†5N‡8P;R‰>TAV‹DXGZJ\M^P`Sb‘Vd’Yf“\h”_j•bl–en—hpkr™ntqv›txwzz|}~€€ ƒ‚΅†„Ά‰†£¤¥’¦•§ττπττπττπττπττπττπςΪW*1l°δττξΩT)2l²θπττπρÒK+Gw¨ΓΩθνττπττπττπτρΞK)X„’f>9Z‘ΒζσπττπττπττπττπττπττπττνΦ›X>d¤έςπςάU)C†ΙνττπττπττπττπττιΡ^66^΅ΧνττπττπττπττπττπρΦ‘O)JΡνττπττπτπΐ€=([΅ίστπττπττπττπττπττπττπττπττπςΪW*1l°δττξΩT)2l²θπττπρÒK+Gw¨ΓΩθνττπττπττπτρΞK)X„’f>9Z‘ΒζσπττπττπττπττπττπττπττνΦ›X>d¤έςπςάU)C†ΙνττπττπττπττπττιΡ^66^΅ΧνττπττπττπττπττπρΦ‘O)JΡνττπττπτπΐ€=([΅ίστπττπττπ @€#B&D‚)Fƒ,H„/J…2L†5N‡8P;R‰>TAV‹DXGZJ\M^P`Sb‘Vd’Yf“\h”_j•bl–en—hpkr™ntqv›txwzz|}~€€ ƒ‚΅†„Ά‰†£¤¥’¦•§ττπττπττπττπττπττνΠI&8uΌλπττπσαΆ_++_¤άστπττθΣ―†lVC4*,9Ld‡°ΣξτπτρΞK&042)GΓιοττπττπττπττπττπττπττπρΧY=^ΆΫξττπςάU)C†ΙνττπττπττπττηΜ^99^›Ξθττπττπττπττπττπττπσί›X)@„ΘνττπττπτοΈu4)e­ηττπττπττπττπττπττπττπττπττνΠI&8uΌλπττπσαΆ_++_¤άστπττθΣ―†lVC4*,9Ld‡°ΣξτπτρΞK&042)GΓιοττπττπττπττπττπττπττπρΧY=^ΆΫξττπςάU)C†ΙνττπττπττπττηΜ^99^›Ξθττπττπττπττπττπττπσί›X)@„ΘνττπττπτοΈu4)e­ηττπττπττπ @€#B&D‚)Fƒ,H„/J…2L†5N‡8P;R‰>TAV‹DXGZJ\M^P`Sb‘Vd’Yf“\h”_j•bl–en—hpkr™ntqv›txwzz|}~€€ ƒ‚΅†„Ά‰†£¤¥’¦•§ττπττπττπττπττπτξΏ=#!&,233333330)$!'Q”ΧςπττπττπττπτξίΛd8*^£βοτρΞK)bΆΗ¨l>4Q†Αδοττπττπττπττπττπττπκ¨`'&*0000000.)$!#(-2K‰ΖρτπτσβΓS4=e£ΤιττπττπττπττπττπττπττπτπΏ~=)\΅έστπττπρΦ‘O)HΠνττπττπττπττπττπττπττπττπτξΏ=#!&,233333330)$!'Q”ΧςπττπττπττπτξίΛd8*^£βοτρΞK)bΆΗ¨l>4Q†Αδοττπττπττπττπττπττπκ¨`'&*0000000.)$!#(-2K‰ΖρτπτσβΓS4=e£ΤιττπττπττπττπττπττπττπτπΏ~=)\΅έστπττπρΦ‘O)HΠνττπττπττπ @€#B&D‚)Fƒ,H„/J…2L†5N‡8P;R‰>TAV‹DXGZJ\M^P`Sb‘Vd’Yf“\h”_j•bl–en—hpkr™ntqv›txwzz|}~€€ ƒ‚΅†„Ά‰†£¤¥’¦•§ττπττπττπττπττπκµo5(M‹ΖΫΰΰάΰΰάΰΰάά·x=&DΜνρΦ·ªΌΞδνξττλέ³r>,^¥γοτρΞK)b¨ζτρΩ°uC3K|ΈΰξττπττπττπττπττπσμΰέέΪέέΪέέΪΫΗ‹P(>z·Χαθμτςή»€K0=f£ΡζννιννιξξμςτπττνΥ®„ ΓλτπττμΝJ+Bs°ΩιςλΟ¤h9.XΧςπττπττπττπττπττπττπττπττπκµo5(M‹ΖΫΰΰάΰΰάΰΰάά·x=&DΜνρΦ·ªΌΞδνξττλέ³r>,^¥γοτρΞK)b¨ζτρΩ°uC3K|ΈΰξττπττπττπττπττπσμΰέέΪέέΪέέΪΫΗ‹P(>z·Χαθμτςή»€K0=f£ΡζννιννιξξμςτπττνΥ®„ ΓλτπττμΝJ+Bs°ΩιςλΟ¤h9.XΧςπττπττπττπ @€#B&D‚)Fƒ,H„/J…2L†5N‡8P;R‰>TAV‹DXGZJ\M^P`Sb‘Vd’Yf“\h”_j•bl–en—hpkr™ntqv›txwzz|}~€€ ƒ‚΅†„Ά‰†£¤¥’¦•§ττπττπττπττπτσί¨d.0e§δσπττπττπττπτςΣ—R);y»ιΝ™hP>3,*+,.6D\€―ΣοτπτρΞK)b¨ζττπτςέΊ€J3Dr°ΫνττπττπττπττπττπττπττπττπςάU)C†ΙνττπσεΆ^&             !,l΄ξπττλΉs1'ZασπττπτπΦ±‚[A1)()4Fd‰»ίνττπττπττπττπττπττπττπττπτσί¨d.0e§δσπττπττπττπτςΣ—R);y»ιΝ™hP>3,*+,.6D\€―ΣοτπτρΞK)b¨ζττπτςέΊ€J3Dr°ΫνττπττπττπττπττπττπττπττπςάU)C†ΙνττπσεΆ^&             !,l΄ξπττλΉs1'ZασπττπτπΦ±‚[A1)()4Fd‰»ίνττπττπττπττπ @€#B&D‚)Fƒ,H„/J…2L†5N‡8P;R‰>TAV‹DXGZJ\M^P`Sb‘Vd’Yf“\h”_j•bl–en—hpkr™ntqv›txwzz|}~€€ ƒ‚΅†„Ά‰†£¤¥’¦•§ττπττπττπττπττπττπττπττπττπττπττπττπττπττπττπττπττπττπττπττπττπττπττπττπττπττπττπττπττπττπττπττπττπττπττπττπττπττπττπττπττπττπττπττπττπττπττπττπττπττπττπττπττπττπττπττπττπττπττπττπττπττπττπττπττπττπττπττπττπττπττπττπττπττπττπττπττπττπττπττπττπττπττπττπττπττπττπττπττπττπττπττπττπττπττπττπττπττπττπττπττπττπττπττπττπττπττπττπττπττπττπττπττπττπττπττπττπττπττπττπττπττπττπττπττπττπττπττπ @€#B&D‚)Fƒ,H„/J…2L†5N‡8P;R‰>TAV‹DXGZJ\M^P`Sb‘Vd’Yf“\h”_j•bl–en—hpkr™ntqv›txwzz|}~€€ ƒ‚΅†„Ά‰†£¤¥’¦•§ττπττπττπττπττπττπττπττπττπττπττπττπττπττπττπττπττπττπττπττπττπττπττπττπττπττπττπττπττπττπττπττπττπττπττπττπττπττπττπττπττπττπττπττπττπττπττπττπττπττπττπττπττπττπττπττπττπττπττπττπττπττπττπττπττπττπττπττπττπττπττπττπττπττπττπττπττπττπττπττπττπττπττπττπττπττπττπττπττπττπττπττπττπττπττπττπττπττπττπττπττπττπττπττπττπττπττπττπττπττπττπττπττπττπττπττπττπττπττπττπττπττπττπττπττπττπττπττπ @€#B&D‚)Fƒ,H„/J…2L†5N‡8P;R‰>TAV‹DXGZJ\M^P`Sb‘Vd’Yf“\h”_j•bl–en—hpkr™ntqv›txwzz|}~€€ ƒ‚΅†„Ά‰†£¤¥’¦•§ττπττπττπττπττπττπττπττπττπττπττπττπττπττπττπττπττπττπττπττπττπττπττπττπττπττπττπττπττπττπττπττπττπττπττπττπττπττπττπττπττπττπττπττπττπττπττπττπττπττπττπττπττπττπττπττπττπττπττπττπττπττπττπττπττπττπττπττπττπττπττπττπττπττπττπττπττπττπττπττπττπττπττπττπττπττπττπττπττπττπττπττπττπττπττπττπττπττπττπττπττπττπττπττπττπττπττπττπττπττπττπττπττπττπττπττπττπττπττπττπττπττπττπττπττπττπττπττπττπττπττπττπττπττπττπττπττπττπττπττπττπττπττπττπττπττπττπττπττπττπττπττπττπττπττπττπττπττπττπττπττπττπττπττπττπττπττπττπττπττπττπττπττπττπττπττπττπττπττπττπττπττπττπττπττπττπττπττπττπττπττπττπττπττπττπττπττπττπττπττπττπττπττπττπττπττπττπττπττπττπττπττπττπττπττπττπττπττπττπττπττπττπττπττπττπττπττπττπττπττπττπττπττπττπττπττπττπττπττπττπττπττπττπττπττπττπττπττπττπττπττπττπττπττπττπττπττπττπττπττπττπττπττπττπττπττπττπττπττπττπττπττπττπττπττπττπττπττπττπττπττπττπττπττπττπττπττπττπττπττπττπττπττπττπττπττπττπττπττπττπττπττπττπττπττπττπττπττπττπττπττπττπττπττπττπττπττπττπττπττπττπττπττπττπττπττπττπττπττπττπττπττπττπττπττπττπττπττπ