P6
416 14
255
яяяяяяяяяяяяяяяяяяяяяяяяяяяяяяяяяяяяяяяяяяяяяяяяяяяяяяяяяяяяяяяяяяяяяяяяяяяяяяяяяяяяяяяяяяяяяяяяяяяяяяяяяяяяяяяяяяяяяяяяяяяяяяяяяяяяяяяяяяяяяяяяяяяяяяяяяяяяяяяяяяяяяяяяяяяяяяяяяяяяяяяяяяяяяяяяяяяяяяяяяяяяяяяяяяяяяяяяяяяяяяяяяяяяяяяяяяяяяяяяяяяяяяяяяяяяяяяяяяяяяяяяяяяяяяяяяяяяяяяяяяяяяяяяяяяяяяяяяяяяяяяяяяяяяяяяяяяяяяяяяяяяяяяяяяяяяяяяяяяяяяяяяяяяяяяяяяяяяяяяяяяяяяяяяяяяяяяяяяяяяяяяяяяяяяяяяяяяяяяяяяяяяяяяяяяяяяяяяяяяяяяяяяяяяяяяяяяяяяяяяяяяяяяяяяяяяяяяяяяяяяяяяяяяяяяяяяяяяяяяяяяяяяяяяяяяяяяяяяяяяяяяяяяяяяяяяяяяяяяяяяяяяяяяяяяяяяяяяяяяяяяяяяяяяяяяяяяяяяяяяяяяяяяяяяяяяяяяяяяяяяяяяяяяяяяяяяяяяяяяяяяяяяяяяяяяяяяяяяяяяяяяяяяяяяяяяяяяяяяяяяяяяяяяяяяяяяяяяяяяяяяяяяяяяяяяяяяяяяяяяяяяяяяяяяяяяяяяяяяяяяяяяяяяяяяяяяяяяяяяяяяяяяяяяяяяяяяяяяяяяяяяяяяяяяяяяяяяяяяяяяяяяяяяяяяяяяяяяяяяяяяяяяяяяяяяяяяяяяяяяяяяяяяяяяяяяяяяяяяяяяяяяяяяяяяяяяяяяяяяяяяяяяяяяяяяяяяяяяяяяяяяяяяяяяяяяяяяяяяяяяяяяяяяяяяяяяяяяяяяяяяяяяяяяяяяяяяяяяяяяяяяяяяяяяяяяяяяяяяяяяяяяяяяяяяяяяяяяяяяяяяяяяяяяяяяяяяяяяяяяяяяяяяяяяяяяяяяяяяяяяяяяяяяяяяяяяяяяяяяяяяяяяяяяяяяяяяяяяяяяяяяяяяяяяяяяяяяяяяяяяяяяяяяяяяяяяяяяяяяяяяяяяяяяяяяяяяяяяяяяяяяяяяяяяяяяяяяяяяяяяяяяяяяяяяяяяяяяяяяяяяяяяяяяяяяяяяяяяяяяяяяяяяяяяяяяяяяяяяяяяяяяяяяяяяяяяяяяяяяяяяяяяяяяяяяяяяяяяяяяяяяяяяяяяяяяяяяяяяяяяяяяяяяяяяяяяяяяяяяяяяяяяяяяяяяяяяяяяяяяяяяяяяяяяяяяяяяяяяяяяяяяяяяяяяяяяяяяяяяяяяяяяяяяяяяяяяяяяяяяяяяяяяяяяяяяяяяяяяяяяяяяяяяяяяяяяяяяяяяяяяяяяяяяяяяяяяяяяяяяяяяяяяяяяяяяяяяяяяяяяяяяяяяяяяяяяяяяяяяяяяяяяяяяяяяяяяяяяяяяяяяяяяяяяяяяяяяяяяяяяяяяяяяяяяяяяяяяяяяяяяяяяяяяяяяяяяяяяяяяяяяяяяяяяяяяяяяяяяяяяяяяяяяяяяяяяяяяяяяяяяяяяяяяяяяяяяяяяяяяяяяяяяяяяяяяяяяяяяяяяяяяяяяяяяяяяяяяяяяяяяяяяяяяяяяяяяяяяяяяяяяяяяяяяяяяяяяяяяяяяяяяяяяяяяяяяяяяяяяяяяяяяяяяяяяяяяяяяяяяяяяяяяяяяяяяяяяяяяяяяяяяяяяяяяяяяяяяяяяяяяяяяяяяяяяяяяяяяяяяяяяяяяяяяяяяяяяяяяяяяяяяяяяяяяяяяяяяяяяяяяяяяяяяяяяяяяяяяяяяяяяяяяяяяяяяяяяяяяяяяяяяяяяяяяяяяяяяяяяяяяяяяяяяяяяяяяяяяяяяяяяяяяяяяяяяяяяяяяяяяяяяяяяяяяяяяяяяяяяяяяяяяяяяяяяяяяяяяяяяяяяяяяяяяяяяяяяяяяяяяяяяяяяяяяяяяяяяяяяяяяяяяяяяяяяяяяяяяяяяяяяяяяяяяяяяяяяяяяяяяяяяяяяяяяяяяяяяяяяяяяяяяяяяяяяяяяяяяяяяяяяяяяяяяяяяяяяяяяяяяяяяяяяяяяяяяяяяяяяяяяяяяяяяяяяяяяяяяяяяяяяяяяяяяяяяяяяяяяяяяяяяяяяяяяяяяяяяяяяяяяяяяяяяяяяяяяяяяяяяяяяяяяяяяяяяяяяяяяяяяяяяяяяяяяяяяяяяяяяяяяяяяяяяяяяяяяяяяяяяяяяяяяяяяяяяяяяяяяяяяяяяяяяяяяяяяяяяяяяяяяяяяяяяяяяяяяяяяяяяяяяяяяяяяяяяяяяяяяяяяяяяяяяяяяяяяяяяяяяяяяяяяяяяяяяяяяяяяяяяяяяяяяяяяяяяяяяяяяяяяяяяяяяяяяяяяяяяяяяяяяяяяяяяяяяяяяяяяяяяяяяяяяяяяяяяяяяяяяяяяяяяяяяяяяяяяяяяяяяяяяяяяяяяяяяяяяяяяяяяяяяяяяяяяяяяяяяяяяяяяяяяяяяяяяяяяяяяяяяяяяяяяяяяяяяяяяяяяяяяяяяяяяяяшК—b>jѕщяяяяяяяяяяяяяяяяяяяяяяяяяяяяяяяяяяяяяяяяяяяяяяяяяяяяяяяяяяяяяяяяяяяяяяяяяяяяяяяяяяяяяяяяяяяяяяяяэеµ‚R.<ЌЭэяяяяяяяяяяяяяяяяяяяяяяяяяяяяяяяяяяяяяяяяяяяяяяяяяяяяяяяяяяяяяяяяяяяяяяяяяяяяяяюл№yLI[mp_OpЇоюяяяяяяяяяяяяяяяяяяяяяяяяяяяяяяяяяяяяяяяяяяяяяяяяяяяяяяяяяяяяяяяяяяяяяяяяяяяяяяьХЈqG$V¬шяяяяяяяяяяяяяяяяяяяяяяяяяяяяяяяяяяяяяяяяыП„<:ЃНыяяяяяяяяяяяяяяяяяяяяяяяяяяяяяяяяяяяяяяяяьЦЌB2vЕъяяяяяяяяяяяяяяяяяяяяяяяяяяяяяяяяяяяяяяшК—b>jѕщяяяяяяяяяяяяяяяяяяяяяяяяяяяяяяяяяяяяяяшК—b>jѕщяяяяяяяяяяяяяяяяяяяяяяяяяяяяяяяяяяяяяяяяяяяяяяяяяяяяяяяяяяяяяяяяяяяяяяяяяяяяяяяяяяяяяяяяяяяяяяяяяяяяяяяяяяяяяяяяяяяяяяяяяяяяяяяяяяяяяяяяяяяяяяяяяяяяяяяяяяяяяяяяяяяяяяяяяяяяяяяяяяяяяяяяяяяяяяяяяяяяяяяяяяяяяяяяяяяяяяяяяяяяяяяяяяяяяяяяяяяяяяяяяяяяяяяяяяяяяяяяяяяяяяяяяяяяяяяяяяяяяяяяяяяяяяяяяяяяяяяяяяяяяяяяяяяяяяяяяяяяяяяяяяяяяяяяяяяяяяяяяяяяяяяяяяяяяяяяяяяяяяяяяяяяяяяяяяяяяяяяьЦ…7.zМыяяяяяяяяяяяяяяяяяяяяяяяяяяяяяяяяяяяяяяяяяяяяяяяяяяяяяяяяяяяяяяяяяяяяяяяяяяяяяяяяяяяяяяяяяяяяяяяяяяяяяяяяяяяяяяяяяяяяяяяяяяяяяяяяяяяяяяяяяяяяяяяяяяяяяяяяяяяяяяяяяяяяяяяяяяяяяяяяяяяяяяяяяяяяяяяяяяяяяяяяяяяяяяяяяяяяяяяяяяяяяяяяяяяяяяяяяяяяяяяяяяяяяяяяяяяяяяяяяяяяяяяяяяяяяяяяяяяяяяяяяяяяяяяяяяяяяяяяяяяяяяяяяяяяяяяяяяяяяяяяяяяяяяяяяяяяяяяяяяяяяяяяяяяяяяяяяяяяяяяяяяяяяяяяяяяяяяяяюи™G"jѕщяяяяяяяяяяяяяяяяяяяяяяяяяяяяяяяяяяяяяяяяяяяяяяяяяяяяяяяяяяяяяяяяяяяяяяяяяяяяяяяяяяяяяяяяяяяяяяяяяяяъЕr(=ЌЭэяяяяяяяяяяяяяяяяяяяяяяяяяяяяяяяяяяяяяяяяяяяяяяяяяяяяяяяяяяяяяяяяяяяяяяяяяяяяяяш°[SЁхяяьфтхэяяяяяяяяяяяяяяяяяяяяяяяяяяяяяяяяяяяяяяяяяяяяяяяяяяяяяяяяяяяяяяяяяяяяяяяяяяяяяяяяяяш­XV¬шяяяяяяяяяяяяяяяяяяяяяяяяяяяяяяяяяяяяяяяяяьпвбоьяяяяяяяяяяяяяяяяяяяяяяяяяяяяяяяяяяяяяяяяяяэсгбмыяяяяяяяяяяяяяяяяяяяяяяяяяяяяяяяяяяяяяяяяяюи™G"jѕщяяяяяяяяяяяяяяяяяяяяяяяяяяяяяяяяяяяяяяяяюи™G"jѕщяяяяяяяяяяяяяяяяяяяяяяяяяяяяяяяяяяяяяяяяяяяяяяяяяяяяяяяяяяяяяяяяяяяяяяяяяяяяяяяяяяяяяяяяяяяяяяяяяяяяяяяяяяяяяяяяяяяяяяяяяяяяяяяяяяяяяяяяяяяяяяяяяяяяяяяяяяяяяяяяяяяяяяяяяяяяяяяяяяяяяяяяяяяяяяяяяяяяяяяяяяяяяяяяяяяяяяяяяяяяяяяяяяяяяяяяяяяяяяяяяяяяяяяяяяяяяяяяяяяяяяяяяяяяяяяяяяяяяяяяяяяяяяяяяяяяяяяяяяяяяяяяяяяяяяяяяяяяяяяяяяяяяяяяяяяяяяяяяяяяяяяяяяяяяяяяяяяяяяяяяяяяяяяяяяяяяяяяьЦ…7.zМыяяяяяяяяяяяяяяяяяяяяяяяяяяяяяяяяяяяяяяяяяяяяяяяяяяяяяяяяяяяяяяяяяяяяяяяяяяяяяяяяяяяяяяяяяяяяяяяяяяяяяяяяяяяяяяяяяяяяяяяяяяяяяяяяяяяяяяяяяяяяяяяяяяяяяяяяяяяяяяяяяяяяяяяяяяяяяяяяяяяяяяяяяяяяяяяяяяяяяяяяяяяяяяяяяяяяяяяяяяяяяяяяяяяяяяяяяяяяяяяяяяяяяяяяяяяяяяяяяяяяяяяяяяяяяяяяяяяяяяяяяяяяяяяяяяяяяяяяяяяяяяяяяяяяяяяяяяяяяяяяяяяяяяяящИЉSQarvqeWY{¶жэяяяяяяяяяяяяяяяяяяяяяяяяяяяяяяяяюи™GPv„qjbR?;TЌЙсюяяяяяяяяяяяяяяяяяяяяяяяяяяяяяяшЫЁpVXisujVIQЂ»люяяяяяяяяяяяяяяяяяяяяяяяяяяяяяяяуН“X<=O`jpЃxT%=ЌЭэяяяяяяяяяяяяяяяяяяяяяяяяяяяяяящЫ©rZ\ktshWWt­ЯыяяяяяяяяяяяяяяяяяяяяяяяяяяяяяьЦҐuJ%$Hhm{ЁЩьяяяяяяяяяяяяяяяяяяяяяяяяяяяяяяяяяяяяуН“X<=N^fgqgH<a•Зфяяяяяяяяяяяяяяяяяяяяяяяяяяяяш­XIvЋgSD2'2bЁаэяяяяяяяяяяяяяяяяяяяяяяяяяяяяьЦҐuJ%V¬шяяяяяяяяяяяяяяяяяяяяяяяяяяяяяяяяяяяяяяьШЁwJ%V¬шяяяяяяяяяяяяяяяяяяяяяяяяяяяяяяяяяяяяяяяяюи™G"jѕщэжґo40Qk‘Бпюяяяяяяяяяяяяяяяяяяяяяяяяяяяюи™G"jѕщяяяяяяяяяяяяяяяяяяяяяяяяяяяяяяяяяяяяяяыЛЌQ/IwЏiSB1,A|·ЕўqVG5'0]¤ЯэяяяяяяяяяяяяяяяяяяыЛЌQ/IvЋgSD2'2bЁаэяяяяяяяяяяяяяяяяяяяяяяяяяяяяяяяшЫЁpVXisrgWXw°аыяяяяяяяяяяяяяяяяяяяяяяяяяяяяяшЛ™fADesgf`R?;TЌЙсюяяяяяяяяяяяяяяяяяяяяяяяяяяяяяяуН“X<=N^fgqgH<a•ЗфяяяяяяяяяяяяяяяяяяяяяяяяяыЛЌQ/JxЏjVG.gєщяяяяяяяяяяяяяяяяяяяяяяяяяяяяяяюрЕЉ_XervsdTS}ємюяяяяяяяяяяяяяяяяяяяяяяяяяяяяяяшЛ^84Vjko—ИхяяяяяяяяяяяяяяяяяяяяяяяяяяяяяяяяяцЙ–^8,zМыюмѕЊS-F™июяяяяяяяяяяяяяяяяяяяяяяяяяячК–P(
>m§ШььХў`6(=t±вэяяяяяяяяяяяяяяяяяяяяяяяяяэжµx=.TЌАоющВo'@ђЯэюк»…H-2_ҐШьяяяяяяяяяяяяяяяяэб±|H#<€ЙоЗЊD'.Q„¶жэяяяяяяяяяяяяяяяяяяяяяяяяяячК–Q)=l§ШььХў`5(>t±вэяяяяяяяяяяяяяяяяяяяяяяяяяяюоў];Vjkkkj[9(xЙыяяяяяяяяяяяяяяяяяяяяяяяяяяяяяяящР®°ЪьяяяюнўQ+qГъяяяяяяяяяяяяяяяяяяяяяяяяяяяяяяяюи™F2ЃТщяяят·d!-{МыяяяяяяяяяяяяяяяяяяяяяяяяяяяьЧЉ:!`ісяяяяф»oWЋЪьяяяяяяяяяяяяяяяяяяяяяяяяяяяяяьС‚2\®оюяяыЩЉ9;ЌЭэяяяяяяяяяяяяяяяяяяяяяяяяяяяяьЧ‹<,pБцяяяюм¦SN зюяяяяяяяяяяяяяяяяяяяяяяяяяяяяяяш­XV¬шяяяяяяяяяяяяяяяяяяяяяяяяяяяяяяяяяяяяяяяьС‚2\®оюяяыЩЉ9;ЌЭэяяяяяяяяяяяяяяяяяяяяяяяяяяяяяяш­X$kЅсяячѕl#7†Чьяяяяяяяяяяяяяяяяяяяяяяяяяяяяяяш­XV¬шяяяяяяяяяяяяяяяяяяяяяяяяяяяяяяяяяяяяяяяяяш­XV¬шяяяяяяяяяяяяяяяяяяяяяяяяяяяяяяяяяяяяяяяяюи™G"jѕцг±we‡Гоюяяяяяяяяяяяяяяяяяяяяяяяяяяяяяяяяюи™G"jѕщяяяяяяяяяяяяяяяяяяяяяяяяяяяяяяяяяяяяяяяяяш­X%mїтяяп©UX§жэящДr(4ѓФьяяяяяяяяяяяяяяяяяяяяш­X$kЅсяячѕl#7†ЧьяяяяяяяяяяяяяяяяяяяяяяяяяяяяьЧЉ:!`ісяяяюмЁV Gбэяяяяяяяяяяяяяяяяяяяяяяяяяяяяяюи™F2ЃТщяяят·d!-{МыяяяяяяяяяяяяяяяяяяяяяяяяяяяьС‚2\®оюяяыЩЉ9;ЌЭэяяяяяяяяяяяяяяяяяяяяяяяяяяяяяяш­X!f·пюяуДћ¦ХьяяяяяяяяяяяяяяяяяяяяяяяяяяяяяяхЄV`ґцяяяьЧ ЊЇзюяяяяяяяяяяяяяяяяяяяяяяяяяяяяяяяяьЦ…7.zМыяяяяяяяяяяяяяяяяяяяяяяяяяяяяяяяяяяяяяяяяьЦ…7.zМыяяящѕj"G™июяяяяяяяяяяяяяяяяяяяяяяяяяяяяюлҐRMџиюяяьШЊ`ЂМъяяяяяяяяяяяяяяяяяяяяяяяяяяяяяяящВp&:ЉЪьяъЖz7D–гэячјvm§нюяяяяяяяяяяяяяяяяяяяяяяфЖy1#\«Чј{e’Хъяяяяяяяяяяяяяяяяяяяяяяяяяяяяяяяяюо¬YGгэяяыТ†`†ТыяяяяяяяяяяяяяяяяяяяяяяяяяяяяяяхЙ­µбэяюз¬\#.sБсюяяяяяяяяяяяяяяяяяяяяяяяяяяяяяяяяэиАђm`ajnolO*QҐуяяяяяяяяяяяяяяяяяяяяяяяяяяяяяяяюи™GfєщяяяяяпЎL<ЏЯэяяяяяяяяяяяяяяяяяяяяяяяяяюзDFљиюяяяяяяяяяяяяяяяяяяяяяяяяяяяяяяяяяяяяяяяюж—CF™июяяяяъБn$=ЌЭэяяяяяяяяяяяяяяяяяяяяяяяяяяяюзD	@`gggggf\K<G†Йъяяяяяяяяяяяяяяяяяяяяяяяяяяяяяяш­XV¬шяяяяяяяяяяяяяяяяяяяяяяяяяяяяяяяяяяяяяяюж—CF™июяяяяъБn$=ЌЭэяяяяяяяяяяяяяяяяяяяяяяяяяяяяяяш­XR§фяяяэЯЏ?'rДъяяяяяяяяяяяяяяяяяяяяяяяяяяяяяяш­XV¬шяяяяяяяяяяяяяяяяяяяяяяяяяяяяяяяяяяяяяяяяяш­XV¬шяяяяяяяяяяяяяяяяяяяяяяяяяяяяяяяяяяяяяяяяюи™GLj]*!]Їнюяяяяяяяяяяяяяяяяяяяяяяяяяяяяяяяяяяюи™G"jѕщяяяяяяяяяяяяяяяяяяяяяяяяяяяяяяяяяяяяяяяяяш­XSЁхяяяъЗu*:‰Щьяяэг”C%oВъяяяяяяяяяяяяяяяяяяяяш­XR§фяяяэЯЏ?'rДъяяяяяяяяяяяяяяяяяяяяяяяяяяяюзDFљиюяяяяэЮЏ<R§тяяяяяяяяяяяяяяяяяяяяяяяяяяяяяюи™GfєщяяяяяпЎL<ЏЯэяяяяяяяяяяяяяяяяяяяяяяяяяюж—CF™июяяяяъБn$=ЌЭэяяяяяяяяяяяяяяяяяяяяяяяяяяяяяяш­XR§фяяяяяяяяяяяяяяяяяяяяяяяяяяяяяяяяяяяяяяяэЯўV$4VtЏЄИдчяяяяяяяяяяяяяяяяяяяяяяяяяяяяяяяяяяяьЦ…7.zМыяяяяяяяяяяяяяяяяяяяяяяяяяяяяяяяяяяяяяяяяьЦ…7.zМыяяящѕj"G™июяяяяяяяяяяяяяяяяяяяяяяяяяяяяяят±_A’ЯэъМЂ`ЊШьяяяяяяяяяяяяяяяяяяяяяяяяяяяяяяяяяшѕk$?ђЯшКЃo’ZI›зчАxkЈлюяяяяяяяяяяяяяяяяяяяяяяяяяхЙ|2IЋШыяяяяяяяяяяяяяяяяяяяяяяяяяяяяяяяяяяяяцїm%5ѓФыцѕuc™бэяяяяяяяяяяяяяяяяяяяяяяяяяяяяяяяяяяяяьаџP 7ЂМцяяяяяяяяяяяяяяяяяяяяяяяяяяяяяяяяяяр«X8‡Чъяяяшґ`P¤тяяяяяяяяяяяяяяяяяяяяяяяяяяяяяяяюи™GfєщяяяяяпЎL=ЏЯэяяяяяяяяяяяяяяяяяяяяяяяяяюзDFљиюяяяяяяяяяяяяяяяяяяяяяяяяяяяяяяяяяяяяяяяюж—CF™июяяяяъБn$=ЌЭэяяяяяяяяяяяяяяяяяяяяяяяяяяяюзDB–еюяяяяяяыцфшэяяяяяяяяяяяяяяяяяяяяяяяяяяяяяяяш­XV¬шяяяяяяяяяяяяяяяяяяяяяяяяяяяяяяяяяяяяяяюж—CF™июяяяяъБn$=ЌЭэяяяяяяяяяяяяяяяяяяяяяяяяяяяяяяш­XV¬шяяяэв“B'qДъяяяяяяяяяяяяяяяяяяяяяяяяяяяяяяш­XV¬шяяяяяяяяяяяяяяяяяяяяяяяяяяяяяяяяяяяяяяяяяш­XV¬шяяяяяяяяяяяяяяяяяяяяяяяяяяяяяяяяяяяяяяяяюи™F8~№®k)&e¶нюяяяяяяяяяяяяяяяяяяяяяяяяяяяяяяяяюи™G"jѕщяяяяяяяяяяяяяяяяяяяяяяяяяяяяяяяяяяяяяяяяяш­XV¬шяяяыЙv+>ЌЭэяяэд•D%nБъяяяяяяяяяяяяяяяяяяяяш­XV¬шяяяэв“B'qДъяяяяяяяяяяяяяяяяяяяяяяяяяяяюзDFљиюяяяяэЮЋ<R§тяяяяяяяяяяяяяяяяяяяяяяяяяяяяяюи™GfєщяяяяяпЎL=ЏЯэяяяяяяяяяяяяяяяяяяяяяяяяяюж—CF™июяяяяъБn$=ЌЭэяяяяяяяяяяяяяяяяяяяяяяяяяяяяяяш­XV¬шяяяяяяяяяяяяяяяяяяяяяяяяяяяяяяяяяяяяяяяяяяяшиП±“sK&7„ОъяяяяяяяяяяяяяяяяяяяяяяяяяяяяяяяяьЦ…7.zМыяяяяяяяяяяяяяяяяяяяяяяяяяяяяяяяяяяяяяяяяьЦ†7-xКыяяящ»gG™июяяяяяяяяяяяяяяяяяяяяяяяяяяяяяяячѕl$6…Нјvc™вэяяяяяяяяяяяяяяяяяяяяяяяяяяяяяяяяяяяц№f"E‘±Ѓnљго«XN›®yjџзюяяяяяяяяяяяяяяяяяяяяяяяяяяэдҐe0 TҐдэяяяяяяяяяяяяяяяяяяяяяяяяяяяяяяяяяяяяыТЃ3&m®Ўik­оюяяяяяяяяяяяяяяяяяяяяяяяяяяяяяяяяяяяъШ’DAЋХщяяяяяяяяяяяяяяяяяяяяяяяяяяяяяяяяяяяюи›GDжюяяюзљGO¤тяяяяяяяяяяяяяяяяяяяяяяяяяяяяяяяюи™F3ѓУъяяят·d ,zМыяяяяяяяяяяяяяяяяяяяяяяяяяяяьЧЉ;!`Ісяяяятєv\‘ХьяяяяяяяяяяяяяяяяяяяяяяяяяяяяяьТѓ3\®оюяяьЪ‹:;ЌЭэяяяяяяяяяяяяяяяяяяяяяяяяяяяяьЧЉ:T¦кюяяяъФ…H^«оюяяяяяяяяяяяяяяяяяяяяяяяяяяяяяяш­XV¬шяяяяяяяяяяяяяяяяяяяяяяяяяяяяяяяяяяяяяяяьТѓ3\®оюяяьЪЊ:;ЌЭэяяяяяяяяяяяяяяяяяяяяяяяяяяяяяяш­XV¬шяяяэв“B'qДъяяяяяяяяяяяяяяяяяяяяяяяяяяяяяяш­XV¬шяяяяяяяяяяяяяяяяяяяяяяяяяяяяяяяяяяяяяяяяяш­XV¬шяяяяяяяяяяяяяяяяяяяяяяяяяяяяяяяяяяяяяяяяюи™G"jѕщятБs-%bІлюяяяяяяяяяяяяяяяяяяяяяяяяяяяяяяюи™G"jѕщяяяяяяяяяяяяяяяяяяяяяяяяяяяяяяяяяяяяяяяяяш­XV¬шяяяыЙv+>ЌЭэяяэд•D%nБъяяяяяяяяяяяяяяяяяяяяш­XV¬шяяяэв“B'qДъяяяяяяяяяяяяяяяяяяяяяяяяяяяяьЧЉ;!`ІсяяяюмЁVGбэяяяяяяяяяяяяяяяяяяяяяяяяяяяяяюи™F3ѓУъяяят·d ,zМыяяяяяяяяяяяяяяяяяяяяяяяяяяяьТѓ3\®оюяяьЪЊ:;ЌЭэяяяяяяяяяяяяяяяяяяяяяяяяяяяяяяш­XV¬шяяяяяяяяяяяяяяяяяяяяяяяяяяяяяяяяяяяяяяятµ„ЉЗшяяяяц±\OўоюяяяяяяяяяяяяяяяяяяяяяяяяяяяяяяяьЪЉ;,wЙщоД ­Чьяяяяяяяяяяяяяяяяяяяяяяяяяяяяяяяяяяюз™G_іхяяьЭЋ;F™июяяяяяяяяяяяяяяяяяяяяяяяяяяяяяяяяъЛy,$3?d¦люяяяяяяяяяяяяяяяяяяяяяяяяяяяяяяяяяяяяяхµa#+\”аэюн¦S#,^љдэяяяяяяяяяяяяяяяяяяяяяяяяяэбЈls°вП‡;!QЎвэяяяяяяяяяяяяяяяяяяяяяяяяяяяяяяяяяяяэб–E1rАчяяяяяяяяяяяяяяяяяяяяяяяяяяяяяяяяяяячО„9 L›ЮьяяэЯ®¤ВтяяяяяяяяяяяяяяяяяяяяяяяяяяяяяяюпВ„J29PdmmkO-"Fv©ЩьяяяяяяяяяяяяяяяяяяяяяяяяяяшЛ™fADesgf`Q>:SЊИсюяяяяяяяяяяяяяяяяяяяяяяяяяяяяяяшЪЁoUVfoofZ`†АмюяяяяяяяяяяяяяяяяяяяяяяяяяяяяяяяяфО”X<=O_fgqgG<a•ЗфяяяяяяяяяяяяяяяяяяяяяяяяяяяяшЪЁnOM]lpk`_zІвьяяяяяяяяяяяяяяяяяяяяяяяяяяяяяьЦҐuJ%$HizЁШьяяяяяяяяяяяяяяяяяяяяяяяяяяяяяяяяяяяяяфО”X<=O`invR$@ђЯэяяяяяяяяяяяяяяяяяяяяяяяяяяяэЯЇ}K%$JЂІЮТЈj?0V‹ѕмюяяяяяяяяяяяяяяяяяяяяяяяяьЦҐuJ%$Iv§Шьяяяяяяяяяяяяяяяяяяяяяяяяяяяяяяяяяяяяяяш­XV¬шяяяяяяяяяяяяяяяяяяяяяяяяяяяяяяяяяяяяяяыФўlB-R‡ёЩА€D<a’ДтяяяяяяяяяяяяяяяяяяяяяяяяяшЛ™fA-RЃІвэяяяяяяяяяяяяяяяяяяяяяяяяяяяяяяяяяяяэЯЇ}K%$JЂІХГ’X2<e ОТҐl@/UЉјкюяяяяяяяяяяяяяяэЯЇ}K%$JЂІЮТЈj?0V‹ѕмюяяяяяяяяяяяяяяяяяяяяяяяяяяяшЪЁoUVfpodUWv°аыяяяяяяяяяяяяяяяяяяяяяяяяяяяяяяяюи™GPu‚oiaQ>:SЊИсюяяяяяяяяяяяяяяяяяяяяяяяяяяяяяяфО”X<=O`inwS$=ЌЭэяяяяяяяяяяяяяяяяяяяяяяяяяяяэЯЇ}K%$Hk‹єйюяяяяяяяяяяяяяяяяяяяяяяяяяяяяяяяяяяяцЗ‹UO\mtrj\R^ЌЗсюяяяяяяяяяяяяяяяяяяяяяяяяяяяяяяяяящМ‡D;PeZQoЇиюяяяяяяяяяяяяяяяяяяяяяяяяяяяяяяяяяяяюйґp>:Nfsx€vN Af›ОъяяяяяяяяяяяяяяяяяяяяяяяяяяяяяяяьЦ†6_Ітяяяяяяяяяяяяяяяяяяяяяяяяяяяяяяяяяяяяяяяят°\;ЊЬэяяюлЎN@’аэяяяяяяяяяяяяяяяяяяяяяяюоАЋY5'=ЃВоЫ§\'	4Z“ЕуяяяяяяяяяяяяяяяяяяяяяяяяяяяяяяяяяюмўS<ѓУьяяяяяяяяяяяяяяяяяяяяяяяяяяяяяяяяяяьЧ‰8
2TikkkkjV:YћкюяяяяяяяяяяяяяяяяяяяяяяяяяяяяяяяяяяяяяяяяяяяяяяяяяяяяяяяяяяяяяяяяяяяяяяяяяяяяяяяяяяяяяяяяяяяяяяяяяяяяяяяяяяяяяяяяяяяяяяяяяяяяяяяяяяяяяяяяяяяяяяяяяяяяяяяяяяяяяяяяяяяяяяяяяяяяяяяяяяяяяяяяяяяяяяяяяяяяяяяяяяяяяяяяяяяяяяяяяяяяяяяяяяяяяяяяяяяяяяяяяяяяяяяяяяяяяяяяяяяяяяяяяяяяяяяяяяяяяяяяяяяяяяяяяяяяяяяяяяяяяяяяяяяяяяяяяяяяяяэдДїЧшяяяяюк O&f№цяяяяяяяяяяяяяяяяяяяяяяяяяяяяяяяяяяяяяяяяяяяяяяяяяяяяяяяяяяяяяяяяяяяяяяяяяяяяяяяяяяяяяяяяяяяяяяяяяяяяяяяяяяяяяяяяяяяяяяяяфОёБзэяоЎMc·щяяяяяяяяяяяяяяяяяяяяяяяяяяяяяяяяяяяяяяяяяяяяяяяяяяяяяяяяяяяяяяяяяяяяяяяяяяяяяяяяяяяяяяяяяяяяяяяяяяяяяяяяяяяяяяяяяяяяяяяяяяяяяяяяяяяяяяяяяяяяяяяяяяяяяяяяяяяяяяяяяяяяяяяяяяяяяяяяяяяяяяяяяяяяяяяяяяяяяяяяяяяяяяяяяяяяяяяяяяяяяяяяяяяяяяяяяяяяяяяяяяяяяяяяяяяяяяяяяяяяяяяяяяяяяяяяяяяяяяяяюи™G"jѕщяяяяяяяяяяяяяяяяяяяяяяяяяяяяяяяяяяяяяяяяяяяяяяяяяяяъЕr(=ЌЭэяяяяяяяяяяяяяяяяяяяяяяяяяяяяяяяяяяяяяяяяяяяяяяяяяяяяяяяяяяяяяяяяяяяяяяяяяяяяяяяяяяяяяяяяяяяяяяяяяяяяяяяяяяяяяяяяяяяяяяяяяяяяяяяяяяяяяяяяяяяяяяяяяяяяяяяяяяяяяяяяяяяяяяяяяяяяяяяяяяяяяяяяяяяяяяяяяяяяяяяяяяяяяяяяяяяяяяяяяяяяяяяяяяяяяяяяяяяяяяяяяяяяяяяяяяяяяяяяяяяяяяяяяяяяяяяяяяяяяяяяяяяяяяяяяяяяяяяяяяяяяяяяяяяяяяяяяяяяяяяяяяяяяяяяяяяяяяяяяяяяяяяяяяяяяяяяяяяяяяяяяяяюмЯасюхѕveљвэяяяяяяяяяяяяяяяяяяяяяяяяяяяяяяяяяяяяяяяяяяяяяяяяяяяяяяяяяяяяяяяяяяяяяяяяяяяяяяяяяяяяяяяяяяяяяяяяяяяяяяяяяяяяяяяяяяяяяяяяяяяяяяяяяяяяяяяяяяяяяяяяяяяяяяяяяяяяяяяяяяяяяяяяяяяяяяяяяяяяяяяяяяяяяяяяяяяяяяяяяяяяяяяяяяяяяяяяяяяяяяяяяяяяяяяяяяяяяяяяяяяяяяяяяяяяяяяяяяяяяяяяяяяяяяяяяяяяяяяяяяяяяяяяяяяяяяяяяяяяяяяяяяяяяяяяяяяяяяяяяяяяяяяяяяяяяяяяяяяяяяяяяяяяяяяяяяяяяяяяяяяяяяяяяяяяяьШњ_MYkssnbUY}·жэяяяяяяяяяяяяяяяяяяяяяяяяяяяяяяяяяяяяяяяяяяяяяяяяяяяяяяяяяяяяяяяяяяяяяяяяяяяяяяяяяяяяяяяяяяяяяяяяяяяяяяяяяяяяяяяяяяяяяяяяяр¶pEOfiWKZ”РцяяяяяяяяяяяяяяяяяяяяяяяяяяяяяяяяяяяяяяяяяяяяяяяяяяяяяяяяяяяяяяяяяяяяяяяяяяяяяяяяяяяяяяяяяяяяяяяяяяяяяяяяяяяяяяяяяяяяяяяяяяяяяяяяяяяяяяяяяяяяяяяяяяяяяяяяяяяяяяяяяяяяяяяяяяяяяяяяяяяяяяяяяяяяяяяяяяяяяяяяяяяяяяяяяяяяяяяяяяяяяяяяяяяяяяяяяяяяяяяяяяяяяяяяяяяяяяяяяяяяяяяяяяяяяяяяяяяяяяяшК—b>+O~°бэяяяяяяяяяяяяяяяяяяяяяяяяяяяяяяяяяяяяяяяяяяяяяэеµ‚R.:^’Ефяяяяяяяяяяяяяяяяяяяяяяяяяяяяяяяяяяяяяяяяяяяяяяяяяяяяяяяяяяяяяяяяяяяяяяяяяяяяяяяяяяяяяяяяяяяяяяяяяяяяяяяяяяяяяяяяяяяяяяяяяяяяяяяяяяяяяяяяяяяяяяяяяяяяяяяяяяяяяяяяяяяяяяяяяяяяяяяяяяяяяяяяяяяяяяяяяяяяяяяяяяяяяяяяяяяяяяяяяяяяяяяяяяяяяяяяяяяяяяяяяяяяяяяяяяяяяяяяяяяяяяяяяяяяяяяяяяяяяяяяяяяяяяяяяяяяяяяяяяяяяяяяяяяяяяяяяяяяяяяяяяяяяяяяяяяяяяяяяяяяяяяяяяяяяяяяяяяяяяяяящєo;G]X\‡Еуяяяяяяяяяяяяяяяяяяяяяяяяяяяяяяяяяяяяяяяяяяяяяяяяяяяяяяяяяяяяяяяяяяяяяяяяяяяяяяяяяяяяяяяяяяяяяяяяяяяяяяяяяяяяяяяяяяяяяяяяяяяяяяяяяяяяяяяяяяяяяяяяяяяяяяяяяяяяяяяяяяяяяяяяяяяяяяяяяяяяяяяяяяяяяяяяяяяяяяяяяяяяяяяяяяяяяяяяяяяяяяяяяяяяяяяяяяяяяяяяяяяяяяяяяяяяяяяяяяяяяяяяяяяяяяяяяяяяяяяяяяяяяяяяяяяяяяяяяяяяяяяяяяяяяяяяяяяяяяяяяяяяяяяяяяяяяяяяяяяяяяяяяяяяяяяяяяяяяяяяяяяяяяяяяяяяяяяяяяяяяяяяяяяяяяяяяяяяяяяяяяяяяяяяяяяяяяяяяяяяяяяяяяяяяяяяяяяяяяяяяяяяяяяяяяяяяяяяяяяяяяяяяяяяяяяяяяяяяяяяяяяяяяяяяяяяяяяяяяяяяяяяяяяяяяяяяяяяяяяяяяяяяяяяяяяяяяяяяяяяяяяяяяяяяяяяяяяяяяяяяяяяяяяяяяяяяяяяяяяяяяяяяяяяяяяяяяяяяяяяяяяяяяяяяяяяяяяяяяяяяяяяяяяяяяяяяяяяяяяяяяяяяяяяяяяяяяяяяяяяяяяяяяяяяяяяяяяяяяяяяяяяяяяяяяяяяяяяяяяяяяяяяяяяяяяяяяяяяяяяяяяяяяяяяяяяяяяяяяяяяяяяяяяяяяяяяяяяяяяяяяяяяяяяяяяяяяяяяяяяяяяяяяяяяяяяяяяяяяяяяяяяяяяяяяяяяяяяяяяяяяяяяяяяяяяяяяяяяяяяяяяяяяяяяяяяяяяяяяяяяяяяяяяяяяяяяяяяяяяяяяяяяяяяяяяяяяяяяяяяяяяяяяяяяяяяяяяяяяяяяяяяяяяяяяяяяяяяяяяяяяяяяяяяяяяяяяяяяяяяяяяяяяяяяяяяяяяяяяяяяяяяяяяяяяяяяяяяяяяяяяяяяяяяяяяяяяяяяяяяяяяяяяяяяяяяяяяяяяяяяяяяяяяяяяяяяяяяяяяяяяяяяяяяяяяяяяяяяяяяяяяяяяяяяяяяяяяяяяяяяяяяяяяяяяяяяяяяяяяяяяяяяяяяяяяяяяяяяяяяяяяяяяяяяяяяяяяяяяяяяяяяяяяяяяяяяяяяяяяяяяяяяяяяяяяяяяяяяяяяяяяяяяяяяяяяяяяяяяяяяяяяяяяяяяяяяяяяяяяяяяяяяяяяяяяяяяяяяяяяяяяяяяяяяяяяяяяяяяяяяяяяяяяяяяяяяяяяяяяяяяяяяяяяяяяяяяяяяяяяяяяяяяяяяяяяяяяяяяяяяяяяяяяяяяяяяяяяяяяяяяяяяяяяяяяяяяяяяяяяяяяяяяяяяяяяяяяяяяяяяяяяяяяяяяяяяяяяяяяяяяяяяяяяяяяяяяяяяяяяяяяяяяяяяяяяяяяяяяяяяяяяяяяяяяяяяяяяяяяяяяяяяяяяяяяяяяяяяяяяяяяяяяяяяяяяяяяяяяяяяяяяяяяяяяяяяяяяяяяяяяяяяяяяяяяяяяяяяяяяяяяяяяяяяяяяяяяяяяяяяяяяяяяяяяяяяяяяяяяяяяяяяяяяяяяяяяяяяяяяяяяяяяяяяяяяяяяяяяяяяяяяяяяяяяяяяяяяяяяяяяяяяяяяяяяяяяяяяяяяяяяяяяяяяяяяяяяяяяяяяяяяяяяяяяяяяяяяяяяяяяяяяяяяяяяяяяяяяяяяяяяяяяяяяяяяяяяяяяяяяяяяяяяяяяяяяяяяяяяяяяяяяяяяяяяяяяяяяяяяяяяяяяяяяяяяяяяяяяяяяяяяяяяяяяяяяяяяяяяяяяяяяяяяяяяяяяяяяяяяяяяяяяяяяяяяяяяяяяяяяяяяяяяяяяяяяяяяяяяяяяяяяяяяяяяяяяяяяяяяяяяяяяяяяяяяяяяяяяяяяяяяяяяяяяяяяяяяяяяяяяяяяяяяяяяяяяяяяяяяяяяяяяяяяяяяяяяяяяяяяяяяяяяяяяяяяяяяяяяяяяяяяяяяяяяяяяяяяяяяяяяяяяяяяяяяяяяяяяяяяяяяяяяяяяяяяяяяяяяяяяяяяяяяяяяяяяяяяяяяяяяяяяяяяяяяяяяяяяяяяяяяяяяяяяяяяяяяяяяяяяяяяяяяяяяяяяяяяяяяяяяяяяяяяяяяяяяяяяяяяяяяяяяяяяяяяяяяяяяяяяяяяяяяяяяяяяяяяяяяяяяяяяяяяяяяяяяяяяяяяяяяяяяяяяяяяяяяяяяяяяяяяяяяяяяяяяяяяяяяяяяяяяяяяяяяяяяяяяяяяяяяяяяяяяяяяяяяяяяяяяяяяяяяяяяяяяяяяяяяяяяяяяяяяяяяяяяяяяяяяяяяяяяяяяяяяяяяяяяяяяяяяяяяяяяяяяяяяяяяяяяяяяяяяяяяяяяяяяяяяяяяяяяяяяяяяяяяяяяяяяяяяяяяяяяяяяяяяяяяяяяяяяяяяяяяяяяяяяяяяяяяяяяяяяяяяяяяяяяяяяяяяяяяяяяяяяяяяяяяяяяяяяяяяяяяяяяяяяяяяяяяяяяяяяяяяяяяяяяяяяяяяяяяяяяяяяяя